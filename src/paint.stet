// The colors of characters, and of the words in a row.
import extra/tui { Color, Run, Style, StyledRange }
import ./corpus { Speaker }
import ./rows
import ./script { Review }
import ./speeches { Piece }

// Red is left out, since it means a forbidden word.
const palette: [Color; 12] = [
  :yellow,
  :cyan,
  :magenta,
  :green,
  :numbered(75),
  :numbered(208),
  :numbered(141),
  :numbered(149),
  :numbered(218),
  :numbered(37),
  :numbered(180),
  :numbered(111),
]

pub const muted = Style { dim: true }
pub const alarm = Style { color: :red, bold: true }
pub const forbidden = Style { color: :red, bold: true, reverse: true }

pub fn voice(speaker: Speaker) -> Style { Style { color: palette[speaker % palette.size] } }

pub fn name(speaker: Speaker) -> Style { Style { ..voice(speaker), bold: true } }

// Says whether a byte is drawn in this style, given that the last range to cover it wins.
spec fn is_painted(ranges: [StyledRange], byte: Int, style: Style) -> Bool {
  any at, range in ranges {
    range.start <= byte < range.end and range.style == style and every later in ranges[at + 1..] {
      later.style == style or not later.start <= byte < later.end
    }
  }
}

// `text` is the row of the reviewed speech that has `depth` others above it. Later ranges win, so
// the forbidden words go last, where nothing can cover them.
pub fn ranges(text: Str, review: Review?, depth: Size, shows_sways: Bool) -> List<StyledRange> {
  // Each byte of a forbidden use that's in this row is painted as forbidden, with nothing over it.
  claim if review is some(found) and found.pieces.get(depth) is some(piece) {
    every mark in found.marks {
      every byte in piece.start..piece.end {
        if mark.rule.kind is :forbidden
            and mark.start <= piece.offset + byte - piece.start < mark.end {
          is_painted(result, byte, forbidden)
        }
      }
    }
  }

  // Nothing else is painted that way.
  claim every range in result {
    if range.style == forbidden {
      review is some(found) and found.pieces.get(depth) is some(piece) and any mark in found.marks {
        mark.rule.kind is :forbidden
          and range.start == max(piece.start + mark.start - piece.offset, piece.start)
          and range.end == min(piece.start + mark.end - piece.offset, piece.end)
      }
    }
  }

  found = review else return [StyledRange { start: 0, end: text.size, style: unspoken(text) }]
  piece = found.pieces[depth]
  var ranges: List<StyledRange> = [
    StyledRange { start: 0, end: piece.start, style: name(found.line.speaker) },
    StyledRange { start: piece.end, end: text.size, style: muted },
  ]

  if shows_sways {
    clues = found.clues.filter(clue => piece.overlaps(clue.start, clue.end))
    for _, sway in reverse found.sways(clues) {
      if sway.clue.habit is :length(_) { continue }
      style = Style { ..voice(sway.toward), underline: sway.toward != found.voice }
      ranges.push(in_row(piece, sway.clue.start, sway.clue.end, style))
    }
  }

  marks = found.marks.sorted_by(mark => mark.rule.kind is :forbidden)
  for at, mark in marks {
    invariant every done in marks[..at] {
      every byte in piece.start..piece.end {
        if done.rule.kind is :forbidden
            and done.start <= piece.offset + byte - piece.start < done.end {
          is_painted(ranges, byte, forbidden)
        }
      }
    }

    if not piece.overlaps(mark.start, mark.end) { continue }
    style = match mark.rule.kind {
      :forbidden => forbidden
      :catchphrase => Style {
        ..name(mark.rule.speaker),
        italic: true,
        underline: mark.is_borrowed(found.voice, found.marks),
      }
    }

    ranges.push(in_row(piece, mark.start, mark.end, style))
  }

  ranges
}

// Styles as much of the line, from `start` to `end`, as is in this piece's row.
fn in_row(piece: Piece, start: Size, end: Size, style: Style) -> StyledRange {
  StyledRange { start: piece.in_row(start), end: piece.in_row(end), style }
}

pub fn runs(text: Str, review: Review?, depth: Size, shows_sways: Bool) -> List<Run> {
  tui.styled_runs(text, ranges(text, review, depth, shows_sways))
}

fn unspoken(text: Str) -> Style {
  if rows.meaning(text) is :bad_declaration { return alarm }
  if text.starts_with("#") { Style { bold: true } } else { muted }
}
