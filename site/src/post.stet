// The parts that an answer and a free reply share.
import unicode
import widgets/relative_time { RelativeTime }
import ../../share/direction { in_typed_order }
import ../../share/name_parts { Nameable }
import ../../share/naming
import ../../share/words
import ../../src/elections { Overview }
import ../../src/rows { PostId }
import ../../src/threads { ShownPost }
import ./candidate { Face, NameLink }

pub fn noun_for(id: PostId) -> Text {
  if id is :answer(_) { "answer" } else { "free reply" }
}

pub fn is_deleted(post: ShownPost) -> Bool { post.text is none and post.taken_down_because is none }

// `children` goes at the end of the row.
pub view PostHeader(election: Overview, author_id: Str, post: ShownPost, children: view()) {
  <header>
    <Face election={election} id={author_id}/>
    <div>
      <NameLink election={election} id={author_id}/>
      <small><RelativeTime at={post.posted_at} is_past={true}/></small>
    </div>
    children()
  </header>
}

// Marks where the author names a rival on `ballot`.
pub view PostText(text: Str, ballot: [Nameable] = [], author_id: Str = "") {
  <div class="words">
    for i, line in paragraphs(text) key i {
      <p dir="auto">
        for j, piece in pieces(line, ballot, author_id) key j {
          if piece.is_name { <mark>{piece.text}</mark> } else { {piece.text} }
        }
      </p>
    }
  </div>
}

// A line with no word in it stays with its neighbor, so that it can't be used to push a free reply
// down the screen.
fn paragraphs(text: Str) -> List<Text> {
  var found = List<Text>(), follows_a_word = false
  for line in in_typed_order(unicode.trim(text)).lines() {
    has_a_word = not words.runs(line).is_empty()
    if found.is_empty() or (has_a_word and follows_a_word) {
      found.push(line)
    } else if not line.is_blank() {
      found[found.size - 1].add(" {line}")
    }

    if has_a_word { follows_a_word = true }
  }

  found
}

data Piece { text: Text, is_name: Bool = false }

fn pieces(line: Str, ballot: [Nameable], author_id: Str) -> List<Piece> {
  var found = List<Piece>(), at = 0
  for mention in naming.mentions(line, ballot) {
    if mention.candidate_ids.all(id => id == author_id) { continue }
    found.push(Piece { text: line[at..mention.start] })
    found.push(Piece { text: line[mention.start..mention.end], is_name: true })
    at = mention.end
  }

  found.push(Piece { text: line[at..] })
  found
}
