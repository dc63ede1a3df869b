// The parts that an answer and a free reply share.
import widgets/relative_time { RelativeTime }
import ../../share/naming { Nameable }
import ../../src/elections { Overview }
import ../../src/threads { ShownPost }
import ./candidate { Face, NameLink }

// `children` goes at the end of the row.
pub view PostHeader(election: Overview, author_id: Str, post: ShownPost, children: view()) {
  <header>
    <Face election={election} id={author_id}/>
    <div>
      <NameLink election={election} id={author_id}/>
      <small><RelativeTime at={post.posted_at} is_past={true}/></small>
    </div>
    children()
  </header>
}

// Marks where the author names a rival on `ballot`.
pub view PostText(text: Str, ballot: [Nameable] = [], author_id: Str = "") {
  <div class="words">
    for i, line in paragraphs(text) key i {
      <p dir="auto">
        for j, piece in pieces(line, ballot, author_id) key j {
          if piece.is_name { <mark>{piece.text}</mark> } else { {piece.text} }
        }
      </p>
    }
  </div>
}

// Blank lines are left out, so that they can't be used to take up more of the screen.
fn paragraphs(text: Str) -> List<Text> {
  text.lines().filter(line => not line.is_blank()).map(line => Text(line))
}

data Piece { text: Text, is_name: Bool = false }

fn pieces(line: Str, ballot: [Nameable], author_id: Str) -> List<Piece> {
  var found = List<Piece>(), at = 0
  for mention in naming.mentions(line, ballot) {
    if mention.candidate_ids.all(id => id == author_id) { continue }
    found.push(Piece { text: line[at..mention.start] })
    found.push(Piece { text: line[mention.start..mention.end], is_name: true })
    at = mention.end
  }

  found.push(Piece { text: line[at..] })
  found
}
