// A report of a post, from its reporter's side and from the officer's.
import calls
import widgets/relative_time { RelativeTime }
import ../../share/direction { in_typed_order }
import ../../src/desk { Entry }
import ../../src/elections { Overview }
import ../../src/reports { MyReport }
import ../../src/rows { Subject }
import ./candidate { name_of }
import ./post { PostText, noun_for }
import ./reason_dialog { ReasonDialog }
import ./rewording_views { FirstWording }
import ./takedown_views { RemovalDialog, TakedownDialog }
import ./wording { Wording }

// Goes in a post's byline. `name` tells it from the other posts on the screen.
pub view ReportControl(subject: Subject, name: Str, mine: MyReport) {
  var is_reporting = false

  match mine {
    :unavailable => {}
    :available => <button class="link" aria-label="Report {name}" on.click={@is_reporting = true}>
      "Report"
    </button>
    :waiting => <span class="my-report">"Your report is waiting for an officer."</span>
    :dismissed(reason) => <span class="my-report">
      "An officer dismissed your report: {in_typed_order(reason)}"
    </span>
    :lapsed => <span class="my-report">"You reported this before it left the page."</span>
  }
  if @is_reporting {
    <ReasonDialog
      title="Report this {if subject is :post(id) { noun_for(id) } else { "question" }}"
      label="What's wrong with it?"
      accept="Send to the officers"
      on.accept={await Server.reports.make(subject, value)}
      on.close={@is_reporting = false}
    >
      <p>
        "Only the election's officers will see this, with your name. You can report each post once, and it stays on show unless an officer rules on it."
      </p>
    </ReasonDialog>
  }
}

pub view ReportQueue(election: Overview, entries: List<Entry>) {
  <section class="card stack" aria-label="Reports">
    <h2>"Reports"</h2>
    if entries.is_empty() {
      <p class="muted">
        "No reports are waiting. You can also take down any answer or free reply from under it."
      </p>
    }
    for entry in entries key entry.reported.subject {
      <EntryCard election={election} entry={entry}/>
    }
  </section>
}

type Choice = undecided | dismissing | upholding

view EntryCard(election: Overview, entry: Entry) {
  live subject = entry.reported.subject
  live decision = calls.deciding_on(entry.reported)
  live heading = if @subject is :post(id) and entry.author_id is some(author_id) {
    "{name_of(election, author_id)}'s {noun_for(id)}"
  } else {
    "A question"
  }

  live remedy = if @subject is :question(_) { "Remove" } else { "Take down" }
  var choice = Choice.undecided

  <article class="reported">
    <p><a href="/elections/{election.id}/questions/{entry.question_id}">{@heading}</a></p>
    <blockquote>
      if @subject is :question(_) {
        <p class="words"><Wording text={entry.text}/></p>
      } else {
        <PostText text={entry.text}/>
      }
    </blockquote>
    <FirstWording text={entry.reported.first_wording}/>
    <ul>
      for report in entry.reports {
        <li>
          <span class="report">
            <bdi class="muted">{in_typed_order(report.reporter)}</bdi>
            ": “"
            <bdi>{in_typed_order(report.note)}</bdi>
            "”"
          </span>
          <small><RelativeTime at={report.made_at} is_past={true}/></small>
        </li>
      }
    </ul>
    <div class="row">
      <button class="end" aria-label="Dismiss: {@heading}" on.click={@choice = :dismissing}>
        "Dismiss"
      </button>
      <button class="danger" aria-label="{@remedy}: {@heading}" on.click={@choice = :upholding}>
        {@remedy}
      </button>
    </div>
  </article>
  match @choice {
    :undecided => {}
    :dismissing => <ReasonDialog
      title="Dismiss {entry.reports.size.with_noun("report", "reports")}"
      label="Your reason"
      accept="Dismiss"
      on.accept={await Server.desk.dismiss(@decision.seen, value)}
      on.close={@choice = :undecided}
    >
      <p>"Each reporter will see why, so don't name the others. It stays off the record."</p>
    </ReasonDialog>
    :upholding => match @subject {
      :question(id) => <RemovalDialog question_id={id} on.close={@choice = :undecided}/>
      :post(id) => <TakedownDialog id={id} on.close={@choice = :undecided}/>
    }
  }
}
