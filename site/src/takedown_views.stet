// What stands in the place of a post that's taken down, and an officer's ways to take one off the
// page.
import icons { Icon }
import ../../share/direction { in_typed_order }
import ../../src/questions
import ../../src/rows { PostId }
import ../../src/takedowns
import ../../src/threads { ShownPost }
import ./post { noun_for }
import ./reason_dialog { ReasonDialog }

pub view TakedownNotice(post: ShownPost, reason: Str) {
  <div class="taken-down">
    <Icon name={icons.gavel}/>
    <p>
      "An officer took down this {noun_for(post.id)} of {post.words.with_noun("word", "words")}: "
      <bdi>{in_typed_order(reason)}</bdi>
    </p>
  </div>
}

type Choice = undecided | taking_down | putting_back

// The dialog stays the one that they chose, even if another officer rules first.
pub view RulingButton(post: ShownPost) {
  live noun = noun_for(post.id)
  var choice = Choice.undecided

  if post.text is not none {
    <button class="link" on.click={@choice = :taking_down}>"Take down this {@noun}"</button>
  } else if post.taken_down_because is not none {
    <button class="link" on.click={@choice = :putting_back}>"Put back this {@noun}"</button>
  }
  match @choice {
    :undecided => {}
    :taking_down => <TakedownDialog id={post.id} on.close={@choice = :undecided}/>
    :putting_back => <ReasonDialog
      title="Put back this {@noun}"
      label="Your reason, which everyone will see"
      accept="Put back"
      on.accept={await Server.takedowns.put_back(post.id, value)}
      on.close={@choice = :undecided}
    >
      <p>"It returns to its old place, just as it was posted. Its author is emailed."</p>
    </ReasonDialog>
  }
}

pub view TakedownDialog(id: PostId, on.close) {
  <ReasonDialog
    title="Take down this {noun_for(id)}"
    label="Your reason, which everyone will see"
    accept="Take down"
    on.accept={await Server.takedowns.take_down(id, value)}
    on.close={on.close()}
  >
    <p>
      "Your reason is shown in its place, so don't repeat what it said. Its author is emailed, and isn't refunded. An officer can put it back."
    </p>
  </ReasonDialog>
}

pub view RemovalDialog(question_id: Text, on.close) {
  <ReasonDialog
    title="Remove this question"
    label="Your reason, which everyone will see"
    accept="Remove"
    on.accept={await Server.questions.remove(question_id, value)}
    on.close={on.close()}
  >
    <p>
      "Its text is hidden for good, and nobody has skipped it. Any answers stay, and aren't refunded."
    </p>
  </ReasonDialog>
}
