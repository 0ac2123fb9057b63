// Shows that the disguises that are worked out from the speakers' numbers are those that the rows'
// texts give, and how leaving out or replacing lines changes the counts.
part of script

proof fn speaks_if_counted(script: Script, name: Str) {
  claim script.speaks(name)
    == (script.cast.number_of(name) is some(other) and speeches_of(script.rows, other) > 0)
}

proof fn disguise_is_in_the_text(script: Script, row: Row) {
  require script.rows.has(row)
  claim disguise_of(row, script.cast, script.speech_counts) == script.voice_put_on(row.text)

  if row.pose is some(pose) { speaks_if_counted(script, pose.name) }
}

proof fn learned_unless_in_disguise(script: Script) {
  claim every row in script.rows {
    row.is_learned == (row.line is not none and script.voice_put_on(row.text) is none)
  } by {
    disguise_is_in_the_text(script, row)
  }
}

proof fn leaving_out_only(wordings: [Wording], left_out: [Wording], wording: Wording) {
  require every other: Wording { left_out.has(other) == (other == wording) }
  claim every speaker: Speaker {
    corpus.other_line_count(wordings, left_out, speaker)
      == corpus.other_line_count(wordings, [wording], speaker)
  }

  if wordings.size > 0 {
    leaving_out_only(wordings[..wordings.size - 1], left_out, wording)
  }
}

proof fn learned_when_replaced(all: [Row], start: Int, end: Int, added: [Row]) {
  require 0 <= start <= end <= all.size, every row in added { not row.is_learned }
  claim every line: Line {
    times_learned(all[..start] + added + all[end..], line)
      == times_learned(all, line) - times_learned(all[start..end], line)
  }
}
