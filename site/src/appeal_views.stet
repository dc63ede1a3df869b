// A rival's appeal for a free reply, from their side and from the officer's.
import widgets/relative_time { RelativeTime }
import ../../share/direction { in_typed_order }
import ../../src/appeals { WaitingAppeal }
import ../../src/elections { Overview }
import ../../src/threads { ShownAnswer }
import ./candidate { name_of }
import ./grant_dialog { GrantDialog }
import ./post { PostText }
import ./reason_dialog { ReasonDialog }

// Goes at the foot of an answer, and draws nothing for anyone but a rival.
pub view MyAppeal(election: Overview, answer: ShownAnswer) {
  var is_asking = false

  match answer.my_appeal {
    :unavailable => {}
    :available => <p class="byline">
      <button class="link" on.click={@is_asking = true}>
        "Aimed at you? Ask for a free reply"
      </button>
    </p>
    :waiting => <p class="byline">
      "You asked for a free reply. "
      if election.phase is :closed {
        "No officer ruled in time."
      } else {
        "An officer will decide."
      }
    </p>
    :declined(reason) => <p class="byline">
      "An officer declined your appeal: {in_typed_order(reason)}"
    </p>
  }
  if @is_asking {
    <ReasonDialog
      title="Ask for a free reply"
      label="Why is this aimed at you?"
      accept="Send to the officer"
      on.accept={await Server.appeals.make(answer.id, value)}
      on.close={@is_asking = false}
    >
      <p>"Only the officers will see this. You can ask once about each answer."</p>
    </ReasonDialog>
  }
}

pub view AppealQueue(election: Overview, appeals: List<WaitingAppeal>) {
  <section class="card stack" aria-label="Appeals">
    <h2>"Appeals"</h2>
    if appeals.is_empty() {
      <p class="muted">
        "No appeals are waiting. You can also grant a free reply from under any answer."
      </p>
    }
    for appeal in appeals key (appeal.answer.id, appeal.rival_id) {
      <AppealCard election={election} appeal={appeal}/>
    }
  </section>
}

type Choice = undecided | granting | declining

view AppealCard(election: Overview, appeal: WaitingAppeal) {
  live answer = appeal.answer
  live rival = name_of(election, appeal.rival_id)
  var choice = Choice.undecided

  <article class="appeal">
    <p>
      <strong>{@rival}</strong>
      " asks to reply to "
      <a href="/elections/{election.id}/questions/{@answer.question_id}">
        "{name_of(election, @answer.author_id)}'s answer"
      </a>
    </p>
    text = @answer.post.text else @answer.post.taken_down_text else @answer.deleted_text else ""
    <blockquote><PostText text={text}/></blockquote>
    <p>
      <span class="muted">"{@rival} says: "</span>
      <span class="note">"“{in_typed_order(appeal.note)}”"</span>
    </p>
    <div class="row">
      <small><RelativeTime at={appeal.made_at} is_past={true}/></small>
      <button class="end" aria-label="Decline {@rival}'s appeal" on.click={@choice = :declining}>
        "Decline"
      </button>
      <button class="primary" aria-label="Uphold {@rival}'s appeal" on.click={@choice = :granting}>
        "Uphold"
      </button>
    </div>
  </article>
  match @choice {
    :undecided => {}
    :granting => <GrantDialog
      election={election}
      answer={@answer}
      rival_ids={[appeal.rival_id]}
      on.close={@choice = :undecided}
    />
    :declining => <ReasonDialog
      title="Decline the appeal"
      label="Your reason"
      accept="Decline"
      on.accept={await Server.appeals.decline(@answer.id, appeal.rival_id, value)}
      on.close={@choice = :undecided}
    >
      <p>"Only {@rival} and the officers will see why."</p>
    </ReasonDialog>
  }
}
