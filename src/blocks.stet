// The rows that are shown with one review.
import ./rows
import ./script { Review, Script }

// The rows from `start` to `end` are a speech, or else nobody speaks in them.
pub data Block { start: Size = 0, end: Size = 0, review: Review? = none }

pub fn Block.has(self, at: Size) -> Bool { @start <= at < @end }

pub fn around(script: Script, at: Size) -> Block {
  start = script.first_row_of(at) else at
  Block { start, end: start + 1 + script.rows[start].below.size, review: script.review_at(start) }
}

// The same, as if `text` stood in place of the rows from `from` to `to`. `place` and the result
// count the rows as they would then be.
pub fn with_draft(script: Script, text: Str, from: Size, to: Size, place: Size) -> Block {
  (start, end) = script.reach_of(from, to - from)
  shift = 1 - (to - from)
  if place < start { return around(script, place) }
  if place >= end + shift {
    block = around(script, place - shift)
    return Block { ..block, start: block.start + shift, end: block.end + shift }
  }

  // A draft that can't run on ends the speech above it, and the rows below go on from the draft.
  first = if rows.can_run_on(text) { start } else { from }
  if place < first {
    texts = script.texts_between(start, from)
    return Block { start, end: from, review: script.review(texts[0], texts[1..], start, from) }
  }

  texts = script.texts_between(first, from) + [Text(text)] + script.texts_between(to, end)
  Block { start: first, end: end + shift, review: script.review(texts[0], texts[1..], first, end) }
}
