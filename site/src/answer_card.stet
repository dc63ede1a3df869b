// An answer, with the free replies to it.
import widgets/dialog
import ../../src/elections { Overview }
import ../../src/threads { ShownAnswer }
import ./appeal_views { MyAppeal }
import ./candidate { color_of, name_of }
import ./grant_dialog { GrantDialog }
import ./post { PostHeader, PostText, is_deleted }
import ./reply_card { ReplyCard }
import ./report_views { ReportControl }
import ./takedown_views { RulingButton, TakedownNotice }
import ../../src/answers

pub view AnswerCard(election: Overview, answer: ShownAnswer) {
  live cost = answer.post.words.with_noun("word", "words")
  var is_granting = false

  <article class="answer color-{color_of(election, answer.author_id)}">
    <div class="body">
      <PostHeader election={election} author_id={answer.author_id} post={answer.post}>
        <span class="badge cost">{@cost}</span>
      </PostHeader>
      if answer.post.text is some(text) {
        <PostText text={text} ballot={election.ballot} author_id={answer.author_id}/>
      } else if answer.post.taken_down_because is some(reason) {
        <TakedownNotice post={answer.post} reason={reason}/>
      } else {
        <p class="deleted">"This answer was deleted by its author. It still cost {@cost}."</p>
      }
      if (answer.deleted_text else answer.post.taken_down_text) is some(text) {
        <div class="kept">
          <small>"Only its author, the officers and anyone who may reply can still read it."</small>
          <PostText text={text} ballot={election.ballot} author_id={answer.author_id}/>
        </div>
      }
      <MyAppeal election={election} answer={answer}/>
      <div class="byline">
        if answer.is_mine and not is_deleted(answer.post) { <DeleteButton answer={answer}/> }
        <ReportControl
          subject={:post(answer.post.id)}
          name="{name_of(election, answer.author_id)}'s answer"
          mine={answer.post.my_report}
        />
        if not answer.may_grant_to.is_empty() {
          <button class="link" on.click={@is_granting = true}>"Grant a free reply"</button>
        }
        if answer.may_rule { <RulingButton post={answer.post}/> }
      </div>
    </div>
    for right in answer.rights {
      <ReplyCard election={election} answer={answer} right={right}/>
    }
  </article>
  if @is_granting {
    <GrantDialog
      election={election}
      answer={answer}
      rival_ids={answer.may_grant_to}
      on.close={@is_granting = false}
    />
  }
}

view DeleteButton(answer: ShownAnswer) {
  <button
    class="link"
    on.click={
      warning = if answer.is_last_try {
        "This is your last try at this question. You won't be able to answer it again. "
      } else {
        ""
      }

      effect = if answer.post.text is none {
        "no officer will be able to put it back"
      } else {
        "the question will count as skipped"
      }

      detail = "{warning}You won't get any words back, and {effect}. Anyone who has a free reply to it keeps that."
      if await dialog.confirm(
        "Delete your answer?",
        detail,
        accept: "Delete",
        is_destructive: true,
      ) {
        await Server.answers.delete(answer.id)
      }
    }
  >
    "Delete answer"
  </button>
}
