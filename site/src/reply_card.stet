// A right of reply, which is drawn directly beneath its answer.
import icons { Icon }
import locale
import widgets/dialog
import ../../share/direction { in_typed_order }
import ../../src/elections { Overview }
import ../../src/replies
import ../../src/threads { ShownAnswer, ShownPost, ShownRight }
import ./candidate { color_of, name_of }
import ./composer { Composer }
import ./post { PostHeader, is_deleted }
import ./post_body { PostBody }
import ./report_views { ReportControl }
import ./takedown_views { RulingButton }

pub view ReplyCard(election: Overview, answer: ShownAnswer, right: ShownRight) {
  live rival = name_of(election, right.rival_id)
  live limit = answer.post.words.with_noun("word", "words")
  live deadline = locale.date_time(right.due_at)

  <div class="right color-{color_of(election, right.rival_id)}">
    <Icon name={icons.corner_down_right}/>
    <div class="reply" class.unused={right.reply is none and not right.may_use}>
      if right.reply is some(reply) {
        <Reply election={election} answer={answer} right={right} reply={reply}/>
      } else if right.may_use {
        <ReplyForm answer={answer}/>
        <small class="due">"You can use it until {@deadline}."</small>
      } else if right.may_still_come {
        <p>"{@rival} has a free reply of up to {@limit}, and hasn't used it yet."</p>
        if right.due_at > election.replies_close_at {
          <small class="due">"It may still come, until {@deadline}."</small>
        }
      } else {
        <p>"{@rival} didn't use their free reply."</p>
      }
      if right.granted_because is some(reason) {
        <p class="grounds">
          <Icon name={icons.gavel}/>"Granted by the election officer: {in_typed_order(reason)}"
        </p>
      }
    </div>
  </div>
}

view Reply(election: Overview, answer: ShownAnswer, right: ShownRight, reply: ShownPost) {
  <PostHeader election={election} author_id={right.rival_id} post={reply}>
    <span class="badge free">"Free reply · {reply.words} of {answer.post.words}"</span>
  </PostHeader>
  <PostBody post={reply}/>
  <div class="byline">
    if right.is_mine and not is_deleted(reply) {
      <button
        class="link"
        on.click={
          detail = "You won't be able to reply to this answer again."
          if await dialog.confirm(
            "Delete your reply?",
            detail,
            accept: "Delete",
            is_destructive: true,
          ) {
            await Server.replies.delete(answer.id)
          }
        }
      >
        "Delete reply"
      </button>
    }
    <ReportControl
      subject={:post(reply.id)}
      name="{name_of(election, right.rival_id)}'s free reply"
      mine={reply.my_report}
    />
    if answer.may_rule { <RulingButton post={reply}/> }
  </div>
}

view ReplyForm(answer: ShownAnswer) {
  var text = ""

  fn post() {
    detail = "You have just one for this answer, and it can't be edited."
    if await dialog.confirm("Use your free reply?", detail, accept: "Use it") {
      await Server.replies.post(answer.id, @text)
    }
  }

  <Composer
    text={edit @text}
    label="Your free reply"
    limit={answer.post.words}
    button="Post reply"
    on.post={await post()}
  >
    <small>"It costs you nothing, and naming someone in it earns them nothing."</small>
  </Composer>
}
