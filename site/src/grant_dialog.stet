// An officer grants a rival a free reply.
import ../../src/elections { Overview }
import ../../src/replies
import ../../src/threads { ShownAnswer }
import ./candidate { name_of }
import ./reason_dialog { ReasonDialog }

pub view GrantDialog(election: Overview, answer: ShownAnswer, rival_ids: List<Text>, on.close) {
  var rival_id = if rival_ids is [only] { only } else { "" }

  <ReasonDialog
    title="Grant a free reply"
    label="Your reason, which everyone will see"
    accept="Grant"
    on.accept={await Server.replies.grant(answer.id, @rival_id, value)}
    on.close={on.close()}
  >
    <p>
      "It can be up to {answer.post.words.with_noun("word", "words")}, like {name_of(election, answer.author_id)}'s answer. You can't take it back."
    </p>
    <label>
      "Who was attacked"
      <select value={edit @rival_id} required>
        <option value="">"Choose a rival"</option>
        for id in rival_ids { <option value={id}>{name_of(election, id)}</option> }
      </select>
    </label>
  </ReasonDialog>
}
