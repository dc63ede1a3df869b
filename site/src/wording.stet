// How a question's words are drawn, wherever it's shown.
import ../../share/direction { in_typed_order }
import ../../src/questions { ShownQuestion }

// It runs in the direction of its first letter, and is never split into paragraphs that could each
// have their own, so officers and voters read it in the same order.
pub view Wording(text: Str) { <bdi class="wording">{in_typed_order(text)}</bdi> }

pub view Heading(question: ShownQuestion) { <Wording text={text_or_notice(question)}/> }

// The same words as `Heading`, for a label or a dialog.
pub fn heading_of(question: ShownQuestion) -> Text { in_typed_order(text_or_notice(question)) }

fn text_or_notice(question: ShownQuestion) -> Text {
  if question.removed_because is none { question.text } else { "A question that was removed" }
}
