// Rewording a question, and what shows that it was.
import widgets/dialog
import ../../share/direction { in_typed_order }
import ../../src/questions { ShownQuestion }
import ./wording { heading_of }

// Goes in a question's byline, and draws nothing unless the user may reword it.
pub view RewordControl(question: ShownQuestion) {
  var is_rewording = false

  if question.may_reword {
    <button
      class="link"
      aria-label="Reword “{heading_of(question)}”"
      on.click={@is_rewording = true}
    >
      "Reword"
    </button>
  }

  // This stays if a candidate answers meanwhile, so that the asker is told why they're too late.
  if @is_rewording {
    <RewordDialog question={question} on.close={@is_rewording = false}/>
  }
}

view RewordDialog(question: ShownQuestion, on.close) {
  <dialog.Dialog aria-label="Reword your question" on.close={on.close()}>
    <h2>"Reword your question"</h2>
    // allow(unchecked-edit): a question is reworded only once, so a stale form is refused.
    <form
      on.submit={
        await Server.questions.reword(question.id, form)
        await on.close()
      }
    >
      <p>
        "You can do this only once. It keeps its backers, and its page will still show everyone the first wording."
      </p>
      <div>
        <label>
          "New wording"
          <textarea name="text" value={in_typed_order(question.text)} required autofocus></textarea>
        </label>
      </div>
      <footer>
        <button type="button" on.click={on.close()}>"Cancel"</button>
        <button class="primary">"Save wording"</button>
      </footer>
    </form>
  </dialog.Dialog>
}

pub view RewordedMark(question: ShownQuestion) {
  if question.first_wording is not none { <span class="badge reworded">"Reworded"</span> }
}

pub view FirstWording(text: Text?) {
  if text is some(wording) {
    <p class="first-wording muted">"First wording: “" <bdi>{in_typed_order(wording)}</bdi> "”"</p>
  }
}
