// An answer, with the free replies to it.
import widgets/dialog
import ../../src/elections { Overview }
import ../../src/threads { ShownAnswer }
import ./appeal_views { MyAppeal }
import ./candidate { color_of, name_of }
import ./grant_dialog { GrantDialog }
import ./post { PostHeader, is_deleted }
import ./post_body { PostBody }
import ./reply_card { ReplyCard }
import ./report_views { ReportControl }
import ./takedown_views { RulingButton }
import ../../src/answers

pub view AnswerCard(election: Overview, answer: ShownAnswer) {
  var is_granting = false

  <article class="answer color-{color_of(election, answer.author_id)}">
    <div class="body">
      <PostHeader election={election} author_id={answer.author_id} post={answer.post}>
        <span class="badge cost">{answer.post.words.with_noun("word", "words")}</span>
      </PostHeader>
      <PostBody
        post={answer.post}
        deleted_text={answer.deleted_text}
        ballot={election.ballot}
        author_id={answer.author_id}
      />
      <MyAppeal election={election} answer={answer}/>
      <div class="byline">
        if answer.is_mine and not is_deleted(answer.post) { <DeleteButton answer={answer}/> }
        <ReportControl
          subject={:post(answer.post.id)}
          name="{name_of(election, answer.author_id)}'s answer"
          mine={answer.post.my_report}
        />
        if not answer.may_grant_to.is_empty() {
          <button class="link" on.click={@is_granting = true}>"Grant a free reply"</button>
        }
        if answer.may_rule { <RulingButton post={answer.post}/> }
      </div>
    </div>
    for right in answer.rights {
      <ReplyCard election={election} answer={answer} right={right}/>
    }
  </article>
  if @is_granting {
    <GrantDialog
      election={election}
      answer={answer}
      rival_ids={answer.may_grant_to}
      on.close={@is_granting = false}
    />
  }
}

view DeleteButton(answer: ShownAnswer) {
  <button
    class="link"
    on.click={
      warning = if answer.is_last_try {
        "This is your last try at this question. You won't be able to answer it again. "
      } else {
        ""
      }

      effect = if answer.post.text is none {
        "no officer will be able to put it back"
      } else {
        "the question will count as skipped"
      }

      detail = "{warning}You won't get any words back, and {effect}. Anyone who has a free reply to it keeps that."
      if await dialog.confirm(
        "Delete your answer?",
        detail,
        accept: "Delete",
        is_destructive: true,
      ) {
        await Server.answers.delete(answer.id)
      }
    }
  >
    "Delete answer"
  </button>
}
