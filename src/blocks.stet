// The rows that are shown with one review.
import ./rows
import ./script { Review, Script }
import ./spans { Span }

// The rows of the `span` are a speech, or else nobody speaks in them.
pub data Block { span: Span = Span { start: 0, end: 0 }, review: Review? = none }

pub fn around(script: Script, at: Size) -> Block {
  start = script.first_row_of(at) else at
  span = Span { start, end: start + 1 + script.rows[start].below.size }
  Block { span, review: script.review_at(start) }
}

// The same, as if `text` stood in place of the `replaced` rows. `place` and the result count the
// rows as they would then be.
pub fn with_draft(script: Script, text: Str, replaced: Span, place: Size) -> Block {
  reach = script.reach_of(replaced)
  shift = 1 - replaced.size()
  if place < reach.start { return around(script, place) }
  if place >= reach.end + shift {
    block = around(script, place - shift)
    span = Span { start: block.span.start + shift, end: block.span.end + shift }
    return Block { ..block, span }
  }

  // A draft that can't run on ends the speech above it, and the rows below go on from the draft.
  first = if rows.can_run_on(text) { reach.start } else { replaced.start }
  if place < first {
    above = Span { start: reach.start, end: first }
    texts = script.texts_between(above.start, above.end)
    return Block { span: above, review: script.review(texts[0], texts[1..], above) }
  }

  texts = script.texts_between(first, replaced.start)
    + [Text(text)]
    + script.texts_between(replaced.end, reach.end)
  review = script.review(texts[0], texts[1..], Span { start: first, end: reach.end })
  Block { span: Span { start: first, end: reach.end + shift }, review }
}
