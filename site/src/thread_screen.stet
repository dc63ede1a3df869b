// One question, with each candidate's answer.
import calls
import icons { Icon }
import locale
import widgets/dialog
import ../../share/naming
import ../../share/words
import ../../src/elections { Overview }
import ../../src/questions { ShownQuestion }
import ../../src/standings { Standing }
import ../../src/threads
import ./answer_card { AnswerCard }
import ./candidate { name_of, standing_of }
import ./composer { Composer }
import ./election_layout { ElectionLayout }
import ./question_list { BackButton, Byline }
import ./rewording_views { FirstWording }
import ./takedown_views { RemovalDialog }
import ./wording { Heading }
import ../../src/answers

view ThreadScreen(
  election_id: Text,
  question_id: Text,
) at "/elections/{election_id}/questions/{question_id}" in ElectionLayout {
  live election = await Server.elections.one(election_id)
  live me = await Server.elections.me(election_id)
  live thread = await Server.threads.one(election_id, question_id)
  live question = @thread.question
  live is_open = @election.phase is :campaigning
  var is_removing = false

  <header class="asked">
    <BackButton question={@question} election={@election} me={@me}/>
    <div>
      <h2><Heading question={@question}/></h2>
      <FirstWording text={@question.first_wording}/>
      <Byline question={@question}>
        if @me.part is :officer and @question.removed_because is none {
          <button class="link" on.click={@is_removing = true}>"Remove question"</button>
        }
      </Byline>
    </div>
  </header>
  if @is_removing {
    <RemovalDialog question_id={question_id} on.close={@is_removing = false}/>
  }
  for answer in @thread.answers { <AnswerCard election={@election} answer={answer}/> }
  if @thread.may_answer and standing_of(@election, @me.id) is some(mine) {
    <AnswerForm election={@election} question={@question} me={mine}/>
  } else if @thread.is_out_of_tries {
    <p class="alert">
      "You've used all of your answers to this question, so you can't answer it again."
    </p>
  }
  if not @question.skipped_by.is_empty() {
    names = locale.list(@question.skipped_by.map(id => name_of(@election, id)))
    <p class="skipped">
      <Icon name={icons.message_circle_off}/>
      if @is_open { "Skipped so far by {names}" } else { "Skipped by {names}" }
    </p>
  }
}

view AnswerForm(election: Overview, question: ShownQuestion, me: Standing) {
  var text = ""
  live decision = calls.deciding_on(some(question.text))
  live cost = words.count(@text)
  live rivals = naming.rivals_named(@text, me.id, election.ballot).map(id => name_of(election, id))
  live warning = if @rivals.is_empty() {
    ""
  } else {
    who = if @rivals.size == 1 { "who gets" } else { "who each get" }
    "This names {locale.list(@rivals)}, {who} a free reply of up to {@cost.with_noun("word", "words")}."
  }

  fn post() {
    title = "Spend {@cost.with_noun("word", "words")}?"
    detail = "You'll have {(me.words_left - @cost).with_commas()} left. An answer can't be edited, and deleting it refunds nothing."
    if await dialog.confirm(title, "{detail} {@warning}", accept: "Spend them") {
      _ = await Server.answers.post(question.id, @text, wording: @decision.seen) catch e {
        if e.code != "changed_elsewhere" { fail e }
        fail calls.invalid(
          "The question has been reworded, so nothing was spent. Read it, and send your answer again."
        )
      }

      @text = ""
    }
  }

  // The form stays if another tab spends the last word, so that what's typed here isn't lost.
  if me.words_left == 0 and @text.is_empty() {
    <p class="alert">"You've spent all of your words. You can still use any free replies."</p>
  } else {
    <div class="card">
      <Composer
        text={edit @text}
        label="Your answer"
        limit={me.words_left}
        button="Post answer"
        on.post={await post()}
      >
        if @rivals.is_empty() {
          <small>"Each word comes out of your allowance for the whole campaign."</small>
        } else {
          <p class="alert warning" role="status"><Icon name={icons.reply}/>{@warning}</p>
        }
      </Composer>
    </div>
  }
}
