// The form in which a candidate writes, which counts their words as they type.
import ../../share/words

// `limit` is the most words that they may use. `children` goes under the field.
pub view Composer(edit text: Text, label: Str, limit: Int, button: Str, on.post, children: view()) {
  live length = words.count(@text)
  live problem = if @length > limit {
    ", which is {@length - limit} too many"
  } else if @text.char_count() > words.most_characters {
    ", but over the limit of {words.most_characters.with_commas()} characters"
  } else {
    ""
  }

  live is_over = not @problem.is_empty()

  <form class="composer" on.submit={await on.post()}>
    <label>{label} <textarea value={edit @text} required></textarea></label>
    children()
    <div class="row">
      <output class.danger={@is_over}>
        <b>{@length.with_commas()}</b>
        " of {limit.with_noun("word", "words")}{@problem}"
      </output>
      <button class="primary end" disabled={@is_over or @length == 0}>{button}</button>
    </div>
  </form>
}
