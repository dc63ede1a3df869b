// What stands in an answer's or a free reply's place: its text, or why that has left the page.
import ../../share/name_parts { Nameable }
import ../../src/threads { ShownPost }
import ./post { PostText }
import ./takedown_views { TakedownNotice }

// An answer also gives its `deleted_text`, and the `ballot` and `author_id` by which the rivals
// that it names are marked. A reply keeps no copy once it's deleted, and names nobody.
pub view PostBody(
  post: ShownPost,
  deleted_text: Text? = none,
  ballot: [Nameable] = [],
  author_id: Str = "",
) {
  if post.text is some(text) {
    <PostText text={text} ballot={ballot} author_id={author_id}/>
  } else if post.taken_down_because is some(reason) {
    <TakedownNotice post={post} reason={reason}/>
  } else {
    <p class="deleted">{deletion_notice(post)}</p>
  }
  if (deleted_text else post.taken_down_text) is some(text) {
    <div class="kept">
      <small>{who_can_read(post)}</small>
      <PostText text={text} ballot={ballot} author_id={author_id}/>
    </div>
  }
}

fn deletion_notice(post: ShownPost) -> Text {
  cost = post.words.with_noun("word", "words")
  match post.id {
    :answer(_) => "This answer was deleted by its author. It still cost {cost}."
    :reply(_, _) => "This reply was deleted by its author."
  }
}

fn who_can_read(post: ShownPost) -> Text {
  match post.id {
    :answer(_) => "Only its author, the officers and anyone who may reply can still read it."
    :reply(_, _) => "Only its author and the officers can still read it."
  }
}
