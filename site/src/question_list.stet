// A page of questions, and the parts of one that other screens show too.
import icons { Icon }
import locale
import extra/data_table/pagination { Pagination }
import widgets/dialog
import widgets/relative_time { RelativeTime }
import ../../share/direction { in_typed_order }
import ../../src/elections { Me, Overview }
import ../../src/questions { PageNumber, QuestionPage, ShownQuestion }
import ./candidate { color_of, name_of }
import ./report_views { ReportControl }
import ./rewording_views { RewordControl, RewordedMark }
import ./wording { Heading, heading_of }

// `children` is what to say if there are no questions.
pub view QuestionList(
  found: QuestionPage,
  election: Overview,
  me: Me,
  on.turn: PageNumber,
  children: view(),
) {
  if found.questions.is_empty() {
    <p class="empty">children()</p>
  } else {
    <ul class="questions">
      for question in found.questions {
        <li class="question">
          <BackButton question={question} election={election} me={me}/>
          <div>
            <h3>
              <a href="/elections/{election.id}/questions/{question.id}">
                <Heading question={question}/>
              </a>
            </h3>
            <Byline question={question}/>
            <Responses election={election} question={question}/>
          </div>
        </li>
      }
    </ul>
  }
  if found.page_count > 1 {
    <Pagination
      page={found.page}
      page_count={found.page_count}
      on.change={on.turn(PageNumber.of(value) else 1)}
    />
  }
}

view Responses(election: Overview, question: ShownQuestion) {
  live skippers = question.skipped_by.map(id => name_of(election, id))

  <p class="responses">
    for id in question.answered_by {
      <span class="badge answered color-{color_of(election, id)}">
        <Icon name={icons.check} aria-label="Answered by"/>
        {name_of(election, id)}
      </span>
    }
    if not @skippers.is_empty() {
      <span class="skippers">
        if question.answered_by.is_empty() {
          "No answers"
        } else {
          "Skipped by {locale.list(@skippers)}"
        }
      </span>
    }
  </p>
}

pub fn may_back(election: Overview, me: Me) -> Bool {
  election.phase is :campaigning and me.part is not :candidate
}

// The button shows a press at once, and goes back if the server refuses it.
pub view BackButton(question: ShownQuestion, election: Overview, me: Me) {
  live is_backed =
    Server.questions.set_backed.pending_for(question.id)?.is_backed else question.is_backed_by_me
  live others = question.backers - if question.is_backed_by_me { 1 } else { 0 }

  <button
    class="plain back"
    aria-label="Back “{heading_of(question)}”"
    aria-pressed={@is_backed}
    aria-description="{question.backers.with_noun("student wants", "students want")} this answered"
    data-tip="Students who want this answered"
    disabled={not may_back(election, me) or question.removed_because is not none}
    on.click={Server.questions.set_backed(question.id, not @is_backed)}
  >
    <Icon name={icons.chevron_up}/>
    "{if @is_backed { @others + 1 } else { @others }}"
  </button>
}

// `children` goes at the end of the line.
pub view Byline(question: ShownQuestion, children: view()) {
  <div class="byline">
    if question.removed_because is some(reason) {
      <span>"Removed by the election officer: {in_typed_order(reason)}"</span>
    } else {
      <span>"Asked by {in_typed_order(question.asker else "a student")}"</span>
    }
    <RelativeTime at={question.asked_at} is_past={true}/>
    <RewordedMark question={question}/>
    <RewordControl question={question}/>
    if question.may_withdraw { <WithdrawButton question={question}/> }
    <ReportControl
      subject={:question(question.id)}
      name="“{heading_of(question)}”"
      mine={question.my_report}
    />
    children()
  </div>
}

view WithdrawButton(question: ShownQuestion) {
  <button
    class="link"
    aria-label="Withdraw “{heading_of(question)}”"
    on.click={
      if await dialog.confirm(
        "Withdraw your question?",
        heading_of(question),
        accept: "Withdraw",
        is_destructive: true,
      ) {
        await Server.questions.withdraw(question.id)
      }
    }
  >
    "Withdraw"
  </button>
}
