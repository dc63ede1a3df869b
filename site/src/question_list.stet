// A page of questions, and the parts of one that other screens show too.
import icons { Icon }
import extra/data_table/pagination { Pagination }
import widgets/dialog
import widgets/relative_time { RelativeTime }
import ../../src/elections { Overview }
import ../../src/questions { PageNumber, QuestionPage, ShownQuestion }

// `children` is what to say if there are no questions.
pub view QuestionList(
  found: QuestionPage,
  election: Overview,
  may_back: Bool,
  on.turn: PageNumber,
  children: view(),
) {
  if found.questions.is_empty() {
    <p class="empty">children()</p>
  } else {
    <ul class="questions">
      for question in found.questions {
        <li class="question">
          <BackButton question={question} may_back={may_back}/>
          <div>
            <h3>{question.text}</h3>
            <Byline question={question}/>
          </div>
        </li>
      }
    </ul>
  }
  if found.page_count > 1 {
    <Pagination
      page={found.page}
      page_count={found.page_count}
      on.change={on.turn(PageNumber.of(value) else 1)}
    />
  }
}

// The button shows a press at once, and goes back if the server refuses it.
pub view BackButton(question: ShownQuestion, may_back: Bool) {
  live is_backed =
    Server.questions.set_backed.pending_for(question.id)?.is_backed else question.is_backed_by_me
  live others = question.backers - if question.is_backed_by_me { 1 } else { 0 }

  <button
    class="plain back"
    aria-label="Back “{question.text}”"
    aria-pressed={@is_backed}
    aria-description="{question.backers.with_noun("student wants", "students want")} this answered"
    title="Students who want this answered"
    disabled={not may_back}
    on.click={Server.questions.set_backed(question.id, not @is_backed)}
  >
    <Icon name={icons.chevron_up}/>
    "{if @is_backed { @others + 1 } else { @others }}"
  </button>
}

pub view Byline(question: ShownQuestion) {
  <p class="byline">
    <span>"Asked by {question.asker else "a student"}"</span>
    <RelativeTime at={question.asked_at} is_past={true}/>
    if question.may_withdraw {
      <button
        class="link"
        aria-label="Withdraw “{question.text}”"
        on.click={
          if await dialog.confirm(
            "Withdraw your question?",
            question.text,
            accept: "Withdraw",
            is_destructive: true,
          ) {
            await Server.questions.withdraw(question.id)
          }
        }
      >
        "Withdraw"
      </button>
    }
  </p>
}
