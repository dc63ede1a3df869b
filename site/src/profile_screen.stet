// One candidate: where their words went, what they skipped, and their free replies.
import widgets/tabs
import ../../src/elections { Overview }
import ../../src/profiles { Exchange }
import ../../src/questions { Filter, PageNumber }
import ../../src/standings { Standing }
import ../../src/threads { ShownPost }
import ./answer_card { AnswerCard }
import ./candidate { Face, color_of, name_of, percent, standing_of }
import ./election_layout { ElectionLayout }
import ./question_list { QuestionList }
import ./rewording_views { RewordedMark }
import ./wording { Heading, heading_of }

type Section = answers | skipped | replies

view ProfileScreen(
  election_id: Text,
  candidate_id: Text,
  edit show: Section = :answers,
  edit page: PageNumber = 1,
) at "/elections/{election_id}/candidates/{candidate_id}" in ElectionLayout {
  live election = await Server.elections.one(election_id)
  live me = await Server.elections.me(election_id)
  live profile = await Server.profiles.one(election_id, candidate_id)
  live skipped =
    await Server.questions.list(election_id, Filter { skipped_by: candidate_id, page: @page })

  standing = standing_of(@election, candidate_id) else return
  name = name_of(@election, candidate_id)

  <Spending election={@election} standing={standing} answers={@profile.answers}/>
  <tabs.Tabs
    id="profile"
    aria-label="Their campaign"
    items={Section.all}
    selected={@show}
    on.select={@show = value}
  >
    view label(section) {
      match section {
        :answers => "Answers ({standing.answered})"
        :skipped => "Skipped ({standing.skipped})"
        :replies => "Free replies ({@profile.attacks.size})"
      }
    }
  </tabs.Tabs>
  <tabs.Panel id="profile" class="exchanges">
    match @show {
      :answers => <Exchanges election={@election} exchanges={@profile.answers}>
        "{name} hasn't answered a question."
      </Exchanges>
      :skipped => <QuestionList
        found={@skipped}
        election={@election}
        me={@me}
        on.turn={@page = value}
      >
        "{name} hasn't skipped a question."
      </QuestionList>
      :replies => <Exchanges election={@election} exchanges={@profile.attacks.reversed()}>
        "No answer has given {name} a free reply."
      </Exchanges>
    }
  </tabs.Panel>
}

// The bar is the whole allowance: what's left, and then a block for each answer.
view Spending(election: Overview, standing: Standing, answers: List<Exchange>) {
  live allowance = election.settings.allowance

  <section
    class="spending color-{color_of(election, standing.id)}"
    aria-label="Where their words went"
  >
    <header>
      <Face election={election} id={standing.id}/>
      <hgroup>
        <h2>{name_of(election, standing.id)}</h2>
        <p>
          "Spent {(@allowance - standing.words_left).with_commas()} of {@allowance.with_noun("word", "words")}, with {standing.words_left.with_commas()} left"
        </p>
      </hgroup>
    </header>
    <div class="blocks">
      <div class="unspent" style.width="{percent(standing.words_left, @allowance)}%"></div>
      for exchange in answers.reversed() key exchange.answer.id {
        post = exchange.answer.post
        label =
          "{post.words.with_noun("word", "words")}{fate_of(post)}: {heading_of(exchange.question)}"
        <a
          href="/elections/{election.id}/questions/{exchange.question.id}"
          class.wasted={post.text is none}
          style.width="{percent(post.words, @allowance)}%"
          aria-label={label}
          data-tip={label}
        ></a>
      }
    </div>
    <small>
      "The solid part is left. Each pale block is an answer, and a striped one was deleted or taken down."
    </small>
  </section>
}

fn fate_of(post: ShownPost) -> Text {
  if post.taken_down_because is not none { return ", taken down" }
  if post.text is none { ", deleted" } else { "" }
}

// `children` is what to say if there are none.
view Exchanges(election: Overview, exchanges: List<Exchange>, children: view()) {
  if exchanges.is_empty() { <p class="empty">children()</p> }
  for exchange in exchanges key exchange.answer.id {
    <div class="exchange">
      <h3>
        <a href="/elections/{election.id}/questions/{exchange.question.id}">
          <Heading question={exchange.question}/>
        </a>
      </h3>
      <RewordedMark question={exchange.question}/>
      <AnswerCard election={election} answer={exchange.answer}/>
    </div>
  }
}
