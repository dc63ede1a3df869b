// What each of the rules in state.stet means. They look only at the rows that a change has touched,
// so they stay cheap as the tables grow. In `all_changes`, a row is none before it's added and
// after it's removed.
import server/members { Members }
import server/private_rows { Private }
import ../share/words
import ./ballot
import ./changed_rows { all_new_rows, any_new_row, is_unchanged }
import ./posts
import ./replies
import ./roles { Role }
import ./rows {
  Answer, Decision, KeptText, Grant, Post, PostId, PostRuling, Question, Report, Right, Subject,
  reporter_of,
}
import ./state { State }
import ../share/namesakes

// One transaction: the data before and after it, and who made it when.
pub data Change { before: read State, after: read State, user_id: Text, role: Int, now: Moment }

fn Change.is_by_officer(self) -> Bool { @role >= Role.officer.rank() }

fn Change.is_by_officer_of(self, election_id: Str) -> Bool {
  @is_by_officer() and not @is_by_candidate_in(election_id)
}

fn Change.is_by_candidate_in(self, election_id: Str) -> Bool {
  @before.elections.get(election_id) is some(election) and election.has_candidate(@user_id)
}

pub fn Change.keeps_names(self) -> Bool {
  @is_by_officer() or @after.names.all_changes(@before.names, (id, _, _) => id == @user_id)
}

// ## Elections

pub fn Change.leaves_elections_to_officers(self) -> Bool {
  @after.elections.all_changes(@before.elections, (id, _, _) => @is_by_officer_of(id))
}

// The allowance and the ballot stay as they were, and an election that has closed isn't reopened.
// Nor is its closing time moved into the past, which would cut short the time for free replies.
pub fn Change.keeps_terms(self) -> Bool {
  @after.elections.all_changes(@before.elections, (_, old_row, new_row) => {
    was = old_row else return true
    if not was.has_opened { return true }
    new_row is some(election)
      and election.has_opened
      and election.allowance == was.allowance
      and election.ballot == was.ballot
      and (election.closes_at == was.closes_at
        or (@now < was.closes_at and @now < election.closes_at))
  })
}

// Whatever time the candidates had left to answer in, they still have all of it, or at least a day.
pub fn Change.gives_notice_of_closing(self) -> Bool {
  @after.elections.all_changes(@before.elections, (_, old_row, new_row) => {
    was = old_row else return true
    not was.has_opened
      or (new_row is some(election) and election.closes_at >= min(was.closes_at, @now + 24h))
  })
}

// Otherwise writing one candidate's name could mean another, who wouldn't get their reply. An older
// version may have saved such names, and those stay.
pub fn Change.keeps_namesakes_apart(self) -> Bool {
  @after.elections.all_changes(@before.elections, (_, old_row, new_row) => {
    election = new_row else return true
    election.ballot.all(candidate => {
      is_old = old_row?.ballot.any(it => it.id == candidate.id and it.name == candidate.name)
      is_old == true or election.ballot.all(other => {
        other.id == candidate.id or namesakes.can_tell_apart(candidate.name, other.name)
      })
    })
  })
}

// An officer could disable the students who question them, so one is never added to a ballot.
pub fn Change.keeps_officers_off_ballots(self, accounts: Members) -> Bool {
  @after.elections.all_changes(@before.elections, (_, old_row, new_row) => {
    election = new_row else return true
    election.ballot.all(candidate => {
      old_row?.has_candidate(candidate.id) == true
        or (accounts.get(candidate.id)?.role else 0) < Role.officer.rank()
    })
  })
}

// Nor is a candidate made one, until their last free reply is due. A role is seldom given, so this
// can afford to read every election.
pub fn Change.keeps_candidates_out_of_office(self, accounts: Members) -> Bool {
  accounts.new_roles().all(given => {
    given.role < Role.officer.rank() or not ballot.is_candidate(@after, given.id, @now)
  })
}

fn Change.is_campaigning(self, election_id: Str) -> Bool {
  @before.elections.get(election_id)?.phase(@now) == some(:campaigning)
}

// ## Questions

pub fn Change.leaves_asking_to_students(self) -> Bool {
  @after.questions.all_new_values(
    @before.questions,
    question => (question.election_id, question.asker_id),
    key => key.1 == @user_id and not @is_by_candidate_in(key.0) and @is_campaigning(key.0),
  )
}

// A question costs nothing and earns no reply, so wherever it's asked or reworded, it would be free
// words.
pub fn Change.gives_candidates_no_questions(self) -> Bool {
  @after.questions.all_changes(@before.questions, (_, old_row, new_row) => {
    question = new_row else return true
    old_row?.text == question.text
      or not ballot.is_candidate_since_opening(@before, question.asker_id, @now)
  })
}

// Its asker may reword or withdraw a question, but not once someone has paid to answer it, since
// that would change what the answer seems to say. An officer may mark it as removed.
pub fn Change.keeps_questions(self) -> Bool {
  @after.questions.all_changes(@before.questions, (id, old_row, new_row) => {
    was = old_row else return new_row?.removed_because is none and new_row?.first_wording is none
    if was.removed_because is not none { return false }
    match new_row {
      none => was.asker_id == @user_id and @before.answers.count_by(it => it.question, id) == 0
      some(question) if question.text != was.text => @may_reword(id, was)
        and question == Question { ..was, text: question.text, first_wording: was.text }
      some(question) => @is_by_officer_of(was.election_id)
        and was == Question { ..question, removed_because: none }
    }
  })
}

fn Change.may_reword(self, id: Str, was: Question) -> Bool {
  was.asker_id == @user_id
    and was.first_wording is none
    and @after.answers.count_by(it => it.question, id) == 0
    and @is_campaigning(was.election_id)
}

// A change that rewords a question leaves every other table alone.
pub fn Change.keeps_rewording_apart(self) -> Bool {
  rewords_nothing = @after.questions.all_changes(@before.questions, (_, old_row, new_row) => {
    old_row is none or new_row is none or old_row?.text == new_row?.text
  })

  rewords_nothing
    or (is_unchanged(@before.names, @after.names)
      and is_unchanged(@before.elections, @after.elections)
      and is_unchanged(@before.backers, @after.backers)
      and is_unchanged(@before.answers, @after.answers)
      and is_unchanged(@before.deleted_texts, @after.deleted_texts)
      and @charges_nobody()
      and is_unchanged(@before.rights, @after.rights)
      and is_unchanged(@before.appeals, @after.appeals)
      and is_unchanged(@before.reports, @after.reports)
      and is_unchanged(@before.rulings, @after.rulings))
}

// A question's backers go with it when it's withdrawn. A candidate's backing would steer the
// agenda.
pub fn Change.keeps_backers(self) -> Bool {
  @after.backers.all_changes(@before.backers, (key, _, new_row) => {
    question = @after.questions.get(key.0) else return new_row is none
    key.1 == @user_id and not @is_by_candidate_in(question.election_id)
  })
}

// ## Answers

pub fn Change.stays_within_allowance(self) -> Bool {
  @after.spent.all_changes(@before.spent, (key, _, total) => {
    @after.elections.get(key.0) is some(election) and (total else 0) <= election.allowance
  })
}

pub fn Change.refunds_nothing(self) -> Bool {
  @after.spent.all_changes(@before.spent, (_, was, total) => (total else 0) >= (was else 0))
}

pub fn Change.adds_answers_fairly(self) -> Bool {
  all_new_rows(@before.answers, @after.answers, (_, answer) => {
    answer.author_id == @user_id
      and @is_by_candidate_in(answer.election_id)
      and @is_question_on_show(answer.question_id, answer.election_id)
      and @is_campaigning(answer.election_id)
      and @is_fresh_and_counted(answer.post)
  })
}

// Deleted answers count, or posting and deleting could flood a rival with replies and mail. An
// older version may have saved more than three, and those stay.
pub fn Change.limits_tries(self) -> Bool {
  @after.answers.all_new_values(
    @before.answers,
    answer => (answer.question_id, answer.author_id),
    key => @after.answers.count_by(it => it.tries, key) <= 3,
  )
}

fn Change.is_question_on_show(self, id: Str, election_id: Str) -> Bool {
  @after.questions.get(id) is some(question)
    and question.election_id == election_id
    and question.removed_because is none
}

// Every character that's saved is paid for, or padding could push a free reply off the screen.
fn Change.is_fresh_and_counted(self, post: Post) -> Bool {
  post.posted_at == @now
    and post.text is some(text)
    and post.words == words.count(text)
    and text.char_count() / 10 <= post.words
}

pub fn Change.keeps_answers(self) -> Bool {
  @after.answers.all_changes(@before.answers, (_, old_row, new_row) => {
    was = old_row else return true
    post = new_row?.post else return false
    new_row == Answer { ..was, post }
      and @may_change(was.post, post, was.author_id, was.election_id)
  })
}

// All that can happen to a post is that its author deletes it, or an officer takes it down or puts
// it back.
fn Change.may_change(self, was: Post, post: Post, author_id: Str, election_id: Str) -> Bool {
  if post == was.deleted() { return author_id == @user_id }
  @is_by_officer_of(election_id) and (hides(post, was, author_id) or hides(was, post, author_id))
}

// Whether `hidden` is `shown` as it is once it's taken down, with exactly its text kept.
fn hides(hidden: Post, shown: Post, author_id: Str) -> Bool {
  shown.text is some(text)
    and hidden.takedown?.kept == Private(author_id, KeptText { text })
    and hidden.words == shown.words
    and hidden.posted_at == shown.posted_at
}

// Deleting an answer saves a copy of just what it said, for its author, and nothing else writes
// one.
pub fn Change.keeps_true_copies(self) -> Bool {
  copies_each = @after.answers.all_changes(@before.answers, (id, old_row, new_row) => {
    was = old_row else return true
    new_row?.post != was.post.deleted() or @deletes_and_copies(id)
  })

  copies_each
    and @after.deleted_texts.all_changes(
      @before.deleted_texts,
      (id, _, _) => @deletes_and_copies(id),
    )
}

fn Change.deletes_and_copies(self, answer_id: Str) -> Bool {
  was = @before.answers.get(answer_id) else return false
  kept = was.post.kept(was.author_id) else return false
  @after.answers.get(answer_id)?.post == was.post.deleted()
    and @after.deleted_texts.get(answer_id) == kept
}

// ## Free replies

fn Change.takes_replies(self, election_id: Str) -> Bool {
  @before.elections.get(election_id) is some(election) and election.takes_replies(@now)
}

pub fn Change.gives_named_rivals_a_reply(self) -> Bool {
  all_new_rows(@before.answers, @after.answers, (id, answer) => {
    replies.rivals_named_in(@before, answer).all(rival_id => @after.rights.has((id, rival_id)))
  })
}

pub fn Change.adds_rights_fairly(self) -> Bool {
  all_new_rows(@before.rights, @after.rights, (key, right) => {
    (answer_id, rival_id) = key
    answer = @after.answers.get(answer_id) else return false
    is_earned = match right.grounds {
      :named => right.granted_at is none
        and not @before.answers.has(answer_id)
        and replies.rivals_named_in(@before, answer).has(rival_id)
      :granted(_) => right.granted_at == @now and @may_grant(answer.election_id, rival_id)
    }

    is_earned
      and right.reply is none
      and right.election_id == answer.election_id
      and rival_id != answer.author_id
  })
}

fn Change.may_grant(self, election_id: Str, rival_id: Str) -> Bool {
  @is_by_officer_of(election_id)
    and @takes_replies(election_id)
    and @before.elections.get(election_id)?.has_candidate(rival_id) == true
}

pub fn Change.gives_a_day_to_reply(self) -> Bool {
  all_new_rows(@before.rights, @after.rights, (_, right) => {
    @after.elections.get(right.election_id) is some(election)
      and election.has_opened
      and right.due_at(election) >= @now + 24h
  })
}

// All that can happen to a right is that its rival replies. The reply is then like any post.
pub fn Change.keeps_rights(self) -> Bool {
  @after.rights.all_changes(@before.rights, (key, old_row, new_row) => {
    was = old_row else return true
    reply = new_row?.reply else return false
    is_next_step = match was.reply {
      none => key.1 == @user_id
        and @is_fresh_and_counted(reply)
        and @before.elections.get(was.election_id) is some(election)
        and was.is_outstanding(election, @now)
      some(earlier) => @may_change(earlier, reply, key.1, was.election_id)
    }

    is_next_step and new_row == Right { ..was, reply }
  })
}

pub fn Change.keeps_replies_short(self) -> Bool {
  @after.rights.all_changes(@before.rights, (key, old_row, new_row) => {
    reply = new_row?.reply else return true
    old_row?.reply?.words == reply.words
      or (@after.answers.get(key.0) is some(answer) and reply.words <= answer.post.words)
  })
}

// A change that writes a reply gives nobody a right, and charges nobody.
pub fn Change.keeps_replies_free(self) -> Bool {
  writes_no_reply = @after.rights.all_changes(@before.rights, (_, old_row, new_row) => {
    old_row?.reply == new_row?.reply
  })

  adds_no_right = @after.rights.all_changes(@before.rights, (_, old_row, _) => old_row is not none)
  writes_no_reply or (adds_no_right and @charges_nobody())
}

fn Change.charges_nobody(self) -> Bool { is_unchanged(@before.spent, @after.spent) }

// A change that takes a post down or puts one back charges nobody, and neither gives a right nor
// uses one.
pub fn Change.keeps_takedowns_free(self) -> Bool {
  only_deletes = @all_changed_posts((_, was, post) => post == was.deleted())
  leaves_rights = @after.rights.all_changes(@before.rights, (_, old_row, new_row) => {
    old_row is not none and new_row is not none and old_row?.reply?.words == new_row?.reply?.words
  })

  only_deletes or (leaves_rights and @charges_nobody())
}

// Tests each answer and free reply that was there before and has changed, as it was and as it is.
fn Change.all_changed_posts(self, rule: fn(PostId, Post, Post) -> Bool) -> Bool {
  in_answers = @after.answers.all_changes(@before.answers, (id, old_row, new_row) => {
    (some(was), some(post)) = (old_row?.post, new_row?.post) else return true
    rule(:answer(id), was, post)
  })

  in_answers and @after.rights.all_changes(@before.rights, (key, old_row, new_row) => {
    (some(was), some(post)) = (old_row?.reply, new_row?.reply) else return true
    rule(:reply(key.0, key.1), was, post)
  })
}

pub fn Change.keeps_appeals(self) -> Bool {
  @after.appeals.all_changes(@before.appeals, (key, old_row, new_row) => {
    (election_id, _, rival_id) = key
    new_row?.owner == rival_id
      and if old_row is none { rival_id == @user_id } else { @is_by_officer_of(election_id) }
  })
}

// ## Reports

// The election that it's on show in, or none if it has left the page.
fn shown_in(db: State, subject: Subject) -> Text? {
  match subject {
    :question(id) => {
      question = try db.questions.get(id)
      if question.removed_because is none { question.election_id } else { none }
    }
    :post(id) => {
      posted = try posts.find(db, id)
      if posted.post.text is not none { posted.election_id } else { none }
    }
  }
}

pub fn Change.adds_reports_fairly(self) -> Bool {
  all_new_rows(@before.reports, @after.reports, (key, report) => {
    key == report.subject.report_key(@user_id)
      and report.note.owner == @user_id
      and report.made_at == @now
      and report.status is :waiting
      and shown_in(@after, report.subject) == report.election_id
      and not (report.subject is :post(id) and posts.find(@after, id)?.author_id == @user_id)
  })
}

pub fn Change.limits_reports(self) -> Bool {
  all_new_rows(@before.reports, @after.reports, (key, report) => {
    @after.reports.count_by(it => it.waiting_from, (report.election_id, reporter_of(key))) <= 10
  })
}

// An older version may have saved more than thirty, and those stay.
pub fn Change.limits_reports_in_all(self) -> Bool {
  all_new_rows(@before.reports, @after.reports, (key, report) => {
    @after.reports.count_by(it => it.reporter, (report.election_id, reporter_of(key))) <= 30
  })
}

// A report is kept for good, so that it can't be made again, and stays one of its reporter's
// thirty.
pub fn Change.keeps_reports(self) -> Bool {
  @after.reports.all_changes(@before.reports, (key, old_row, new_row) => {
    was = old_row else return true
    report = new_row else return false
    has_cause = match report.status {
      :waiting => false
      :dismissed(reason) => reason.owner == reporter_of(key)
        and shown_in(@before, was.subject) is some(election_id)
        and @is_by_officer_of(election_id)
      :lapsed => shown_in(@after, was.subject) is none
    }

    was.status is :waiting and has_cause and report == Report { ..was, status: report.status }
  })
}

pub fn Change.ends_reports(self) -> Bool {
  on_questions = @after.questions.all_changes(@before.questions, (id, _, new_row) => {
    (new_row is some(question) and question.removed_because is none)
      or @has_none_waiting(:question(id))
  })

  on_questions and @all_changed_posts((id, was, post) => {
    was.text is none or post.text is not none or @has_none_waiting(:post(id))
  })
}

fn Change.has_none_waiting(self, subject: Subject) -> Bool {
  @after.reports.count_by(it => it.waiting_on, subject.key()) == 0
}

// ## The officers' record

pub fn Change.keeps_record(self) -> Bool {
  @after.rulings.all_changes(@before.rulings, (key, old_row, new_row) => {
    old_row is none
      and new_row?.officer_id == @user_id
      and new_row?.made_at == @now
      and @is_by_officer_of(key.0)
  })
}

// Each opening, moved closing time, removal, grant, taking down and putting back has an entry
// that's saved along with it.
pub fn Change.records_each_ruling(self) -> Bool {
  @records_dates()
    and @records_removals()
    and @records_grants()
    and @records_takedowns()
    and @records_putting_back()
}

fn Change.records_dates(self) -> Bool {
  @after.elections.all_changes(@before.elections, (id, old_row, new_row) => {
    election = new_row else return true
    if not election.has_opened { return true }
    if old_row?.has_opened != true { return @records(id, :opened(election.closes_at)) }
    old_row?.closes_at == election.closes_at or @records(id, :moved_closing(election.closes_at))
  })
}

fn Change.records_removals(self) -> Bool {
  @after.questions.all_changes(@before.questions, (_, _, new_row) => {
    question = new_row else return true
    reason = question.removed_because else return true
    @records(question.election_id, :removed_question(reason))
  })
}

fn Change.records_grants(self) -> Bool {
  all_new_rows(@before.rights, @after.rights, (key, right) => {
    (answer_id, rival_id) = key
    :granted(reason) = right.grounds else return true
    Answer { question_id, author_id, .. } = @after.answers.get(answer_id) else return false
    @records(right.election_id, :granted(Grant { question_id, author_id, rival_id, reason }))
  })
}

fn Change.records_takedowns(self) -> Bool {
  @all_changed_posts((id, _, post) => {
    takedown = post.takedown else return true
    posts.find(@after, id) is some(posted)
      and @records(posted.election_id, :took_down(posted.ruling(takedown.reason)))
  })
}

// A post that has changed and is on show has been put back. It doesn't keep the reason, so this
// looks for any entry about it, and `records_nothing_else` checks the rest of that.
fn Change.records_putting_back(self) -> Bool {
  @all_changed_posts((id, _, post) => {
    post.text is none or any_new_row(@before.rulings, @after.rulings, (_, entry) => {
      entry.decision is :put_back(ruling) and ruling.post_id == id
    })
  })
}

// Whether this change adds such an entry.
fn Change.records(self, election_id: Str, decision: Decision) -> Bool {
  any_new_row(@before.rulings, @after.rulings, (key, entry) => {
    key.0 == election_id and entry.decision == decision
  })
}

// So one entry can't stand for two removals, and nothing is recorded that didn't happen.
pub fn Change.records_nothing_else(self) -> Bool {
  entries = @after.rulings.total_change(
    @before.rulings,
    ruling => Int(ruling.decision is :removed_question(_) | :granted(_)),
  )
  removals =
    @after.questions.total_change(@before.questions, it => Int(it.removed_because is not none))
  grants = @after.rights.total_change(@before.rights, it => Int(it.grounds is :granted(_)))
  are_true = @after.rulings.all_changes(@before.rulings, (key, _, new_row) => {
    (was, election) = (@before.elections.get(key.0), @after.elections.get(key.0))
    match new_row?.decision {
      some(:opened(at)) =>
        was?.has_opened != true and election?.has_opened == true and election?.closes_at == at
      some(:moved_closing(to)) =>
        was?.has_opened == true and was?.closes_at != to and election?.closes_at == to
      some(:took_down(ruling)) => is_about(@before, key.0, ruling)
        and posts.find(@before, ruling.post_id)?.post.text is not none
        and posts.find(@after, ruling.post_id)?.post.takedown?.reason == ruling.reason
      some(:put_back(ruling)) => is_about(@before, key.0, ruling)
        and posts.find(@before, ruling.post_id)?.post.takedown is not none
        and posts.find(@after, ruling.post_id)?.post.text is not none
      else => true
    }
  })

  entries == removals + grants and are_true
}

// Whether an entry is in its post's election, and names that post's question and author.
fn is_about(db: State, election_id: Str, ruling: PostRuling) -> Bool {
  posts.find(db, ruling.post_id) is some(posted)
    and posted.election_id == election_id
    and posted.question_id == ruling.question_id
    and posted.author_id == ruling.author_id
}
