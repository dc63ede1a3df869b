// What the server saves, and the rules that every change has to follow. Rows are held in memory,
// and each change is synced to a log on disk before the reply is sent.
import server/members
import server/private_rows { Private }
import server/saved_state
import server/store
import ./roles { Role }
import ./rows {
  Answer, AnswerIndexes, Appeal, AppealKey, KeptText, Election, Post, Question, QuestionIndexes,
  Report, ReportIndexes, ReportKey, Right, RightIndexes, Ruling, UserName, reporter_of,
}
import ./rules { Change }

pub type State {
  // By account id. These are shown to others, and email addresses aren't.
  pub names: store.Table<Text, UserName> = store.Table(),
  pub elections: store.Table<Text, Election> = store.Table(),
  pub questions: store.Table<Text, Question, store.InMemory, QuestionIndexes> = store.Table(),

  // When each student backed a question, by question and account.
  pub backers: store.Table<(Text, Text), Moment> = store.Table(),
  pub answers: store.Table<Text, Answer, store.InMemory, AnswerIndexes> = store.Table(),
  pub deleted_texts: store.Table<Text, Private<KeptText>> = store.Table(),  // by answer

  // The words that each candidate has spent, by election and account.
  pub spent: store.Table<(Text, Text), Size> = store.Table(),

  // By answer and rival.
  pub rights: store.Table<(Text, Text), Right, store.InMemory, RightIndexes> = store.Table(),

  // By election, answer and rival.
  pub appeals: store.Table<AppealKey, Private<Appeal>> = store.Table(),

  // By what was reported and who reported it.
  pub reports: store.Table<ReportKey, Report, store.InMemory, ReportIndexes> = store.Table(),

  // By election, and then in the order that they were made.
  pub rulings: store.Table<(Text, Text), Ruling> = store.Table(),
}

pub State is store.Tables

pub const database = saved_state.Database<State>.new()

// Users sign in with an email address that they've shown is theirs. Their session is in a cookie.
pub const store_options: saved_state.Options = saved_state.Options {
  members: members.Options {
    token_transport: :cookie,
    names: :confirmed_emails,
    top_role: Role.admin.rank(),  // so that an admin who leaves can be removed by another
  },
}

pub State is saved_state.Stored {
  keeps_members = true
  keeps_jobs = true
  staff_role = Role.officer.rank()

  // This runs after every change, whichever mutation, job or sign-up made it. If a rule is broken,
  // nothing is saved. rules.stet spells each one out.
  fn rules(before: State, after: State, edit tx: saved_state.Tx) {
    change = Change { before, after, user_id: tx.user_id, role: tx.role, now: tx.now }

    kept_names = tx.keeps_rule("only an officer can set someone else's name", change.keeps_names())
    proved require kept_names

    kept_officers =
      tx.keeps_rule("only an officer runs an election", change.leaves_elections_to_officers())
    proved require kept_officers

    kept_terms = tx.keeps_rule("the terms are fixed once the campaign opens", change.keeps_terms())
    proved require kept_terms

    kept_notice =
      tx.keeps_rule("a campaign is cut short only with notice", change.gives_notice_of_closing())
    proved require kept_notice

    kept_apart =
      tx.keeps_rule("the names on a ballot can be told apart", change.keeps_namesakes_apart())
    proved require kept_apart

    has_no_officer = change.keeps_officers_off_ballots(tx.members)
    kept_ballots = tx.keeps_rule("no officer is put on a ballot", has_no_officer)
    proved require kept_ballots

    // This is only guarded, since a proof doesn't know that a change starts with no new roles.
    promotes_no_candidate = change.keeps_candidates_out_of_office(tx.members)
    tx.guard_rule("no candidate is made an officer", promotes_no_candidate)

    kept_asking = tx.keeps_rule(
      "students ask questions, and candidates don't",
      change.leaves_asking_to_students(),
    )
    proved require kept_asking

    kept_forums = tx.keeps_rule(
      "a candidate asks in no election while theirs is running",
      change.gives_candidates_no_questions(),
    )
    proved require kept_forums

    kept_questions = tx.keeps_rule(
      "a question stays as it was asked, but for one rewording",
      change.keeps_questions(),
    )
    proved require kept_questions

    kept_rewording =
      tx.keeps_rule("rewording changes nothing but the wording", change.keeps_rewording_apart())
    proved require kept_rewording

    kept_backers = tx.keeps_rule(
      "nobody backs a question for someone else, or as a candidate",
      change.keeps_backers(),
    )
    proved require kept_backers

    kept_allowance = tx.keeps_rule("no candidate overspends", change.stays_within_allowance())
    proved require kept_allowance

    kept_no_refunds = tx.keeps_rule("nothing is refunded", change.refunds_nothing())
    proved require kept_no_refunds

    kept_answering =
      tx.keeps_rule("a candidate answers for themselves, in time", change.adds_answers_fairly())
    proved require kept_answering

    kept_tries = tx.keeps_rule("a candidate has three tries at a question", change.limits_tries())
    proved require kept_tries

    kept_answers = tx.keeps_rule(
      "an answer can only be deleted by its author, or ruled on",
      change.keeps_answers(),
    )
    proved require kept_answers

    kept_copies =
      tx.keeps_rule("a deleted answer's copy is what it said", change.keeps_true_copies())
    proved require kept_copies

    kept_naming =
      tx.keeps_rule("naming a rival gives them a reply", change.gives_named_rivals_a_reply())
    proved require kept_naming

    kept_earning = tx.keeps_rule("a right of reply has to be earned", change.adds_rights_fairly())
    proved require kept_earning

    kept_day = tx.keeps_rule("a new free reply lasts for a day", change.gives_a_day_to_reply())
    proved require kept_day

    kept_rights = tx.keeps_rule("only its rival uses a right, and only once", change.keeps_rights())
    proved require kept_rights

    kept_length =
      tx.keeps_rule("a reply is no longer than the answer", change.keeps_replies_short())
    proved require kept_length

    kept_free =
      tx.keeps_rule("a reply costs nothing and earns nothing", change.keeps_replies_free())
    proved require kept_free

    kept_takedowns =
      tx.keeps_rule("a takedown changes nobody's words or rights", change.keeps_takedowns_free())
    proved require kept_takedowns

    kept_appeals = tx.keeps_rule("a rival appeals, and an officer decides", change.keeps_appeals())
    proved require kept_appeals

    kept_reporting =
      tx.keeps_rule("a report is its reporter's, of a post on show", change.adds_reports_fairly())
    proved require kept_reporting

    kept_report_limit =
      tx.keeps_rule("nobody has over ten reports waiting", change.limits_reports())
    proved require kept_report_limit

    kept_report_total =
      tx.keeps_rule("nobody makes over thirty reports", change.limits_reports_in_all())
    proved require kept_report_total

    kept_reports =
      tx.keeps_rule("a report stops waiting once, and for a cause", change.keeps_reports())
    proved require kept_reports

    kept_lapsing = tx.keeps_rule("no report waits on a post that has gone", change.ends_reports())
    proved require kept_lapsing

    kept_record =
      tx.keeps_rule("officers add to the record, and nobody changes it", change.keeps_record())
    proved require kept_record

    kept_recording = tx.keeps_rule("each ruling goes on the record", change.records_each_ruling())
    proved require kept_recording

    kept_truth = tx.keeps_rule("the record has only what happened", change.records_nothing_else())
    proved require kept_truth

    // The rules above are about the rows that change. These are about all of them, all the time.
    if not tx.skips_proof {
      proved require if before.is_fair() { after.is_fair() }
      proved require if before.has_answers_in_place() { after.has_answers_in_place() }
      proved require if before.has_no_stale_report() { after.has_no_stale_report() }
      proved require spares_words(before, after, tx.user_id)
      proved require spares_wording(before, after)
    }
  }

  // These are true of all the rows, and a new release tests them before it starts.
  fn invariants(before: State, after: State, edit checks: saved_state.Checks) {
    adds_up = after.answers.totals_match(
      before.answers,
      key: answer => (answer.election_id, answer.author_id),
      amount: answer => answer.post.words,
      totals: after.spent,
      totals_before: before.spent,
      total: total => total,
    )
    kept_adds_up = checks.keeps_rule("a candidate has spent the words in their answers", adds_up)
    proved require kept_adds_up

    has_questions = answers_have_questions(before, after)
    kept_has_questions = checks.keeps_rule("an answer's question is in its election", has_questions)
    proved require kept_has_questions
  }
}

fn answers_have_questions(before: State, after: State) -> Bool {
  after.answers.all_new_values(
    before.answers,
    answer => (answer.question_id, answer.election_id),
    key => after.questions.get(key.0)?.election_id == key.1,
  )
}

// The harm that must never happen, whatever the rules say: a candidate who is over the allowance,
// or a reply that's longer than the answer above it or is by that answer's own author.
spec fn State.is_fair(self) -> Bool {
  nobody_is_over = every key: (Text, Text) {
    if @spent.row(key) is some(total) {
      @elections.row(key.0) is some(election)
        and election.has_opened
        and total <= election.allowance
    }
  }

  no_reply_is_unfair = every key: (Text, Text) {
    if @rights.row(key) is some(right) {
      @answers.row(key.0) is some(answer)
        and answer.author_id != key.1
        and (right.reply?.words else 0) <= answer.post.words
    }
  }

  nobody_is_over and no_reply_is_unfair
}

// Each answer is to a question in its own election, and a candidate has only one on show for each.
// The counts of answered and skipped questions rest on this. For older rows, `invariants` tests the
// first half, and the unique index `on_show` keeps the second.
pub spec fn State.has_answers_in_place(self) -> Bool {
  have_questions = every id: Text {
    if @answers.row(id) is some(answer) {
      @questions.row(answer.question_id)?.election_id == answer.election_id
    }
  }

  are_alone = every id: Text {
    every other_id: Text {
      if id != other_id
          and @answers.row(id) is some(answer)
          and @answers.row(other_id) is some(other) {
        answer.question_id != other.question_id
          or answer.author_id != other.author_id
          or answer.post.text is none
          or other.post.text is none
      }
    }
  }

  have_questions and are_alone
}

// The harm that an officer must never do: lose or alter what a candidate wrote. On show or taken
// down, a post has its own text, length and time until its author deletes it.
spec fn spares_words(before: State, after: State, user_id: Str) -> Bool {
  spares_answers = every id: Text {
    if before.answers.row(id) is some(was) {
      is_spared(was.post, after.answers.row(id)?.post, was.author_id, user_id)
    }
  }

  spares_answers and every key: (Text, Text) {
    if before.rights.row(key)?.reply is some(was) {
      is_spared(was, after.rights.row(key)?.reply, key.1, user_id)
    }
  }
}

spec fn is_spared(was: Post, now: Post?, author_id: Str, user_id: Str) -> Bool {
  post = now else return false
  post.words == was.words
    and post.posted_at == was.posted_at
    and (post.kept(author_id) == was.kept(author_id)
      or (post.kept(author_id) is none and user_id == author_id))
}

// The harms of rewording: an answer that stands under wording that it wasn't written to, and a
// backer who can't see the wording that they backed.
spec fn spares_wording(before: State, after: State) -> Bool {
  spares_answers = every id: Text {
    if after.answers.row(id) is some(answer)
        and before.questions.row(answer.question_id) is some(was) {
      after.questions.row(answer.question_id)?.text == was.text
    }
  }

  spares_answers and every id: Text {
    if before.questions.row(id) is some(was) and after.questions.row(id) is some(question) {
      (question.first_wording else question.text) == (was.first_wording else was.text)
    }
  }
}

// The harm of a report that waits on something that has gone: it would sit on the desk, and use up
// one of its reporter's ten.
spec fn State.has_no_stale_report(self) -> Bool {
  every key: ReportKey {
    if @reports.row(key) is some(report) and report.status is :waiting {
      key == report.subject.report_key(reporter_of(key)) and match report.subject {
        :question(id) => @questions.row(id) is some(asked) and asked.removed_because is none
        :post(:answer(id)) => @answers.row(id)?.post.text is not none
        :post(:reply(answer_id, rival_id)) =>
          @rights.row((answer_id, rival_id))?.reply?.text is not none
      }
    }
  }
}

pub proof fn a_new_server_is_fair() {
  claim State {}.is_fair() and State {}.has_answers_in_place() and State {}.has_no_stale_report()
}
