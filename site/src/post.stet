// The parts that an answer and a free reply share.
import widgets/relative_time { RelativeTime }
import ../../src/elections { Overview }
import ../../src/threads { ShownPost }
import ./candidate { Face, name_of }

// `children` goes at the end of the row.
pub view PostHeader(election: Overview, author_id: Str, post: ShownPost, children: view()) {
  <header>
    <Face election={election} id={author_id}/>
    <div>
      <strong>{name_of(election, author_id)}</strong>
      <small><RelativeTime at={post.posted_at} is_past={true}/></small>
    </div>
    children()
  </header>
}

// Blank lines are left out, so that they can't be used to take up more of the screen.
pub view PostText(text: Str) {
  <div class="words">
    for i, line in text.lines() key i {
      if not line.is_blank() { <p dir="auto">{line}</p> }
    }
  </div>
}
