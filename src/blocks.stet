// The rows that are shown with one review.
import ./script { Review, Script }

// The rows from `start` to `end` are a speech, or else nobody speaks in them.
pub data Block { start: Size = 0, end: Size = 0, review: Review? = none }

pub fn Block.has(self, at: Size) -> Bool { @start <= at < @end }

pub fn around(script: Script, at: Size) -> Block {
  start = script.first_row_of(at) else at
  Block { start, end: start + 1 + script.rows[start].below.size, review: script.review_at(start) }
}
