// Judges one line against the rest of the script.
part of script

// What can be said about a line. The offsets of `marks` and `clues` are in `line.said`.
pub data Review {
  first_row: FirstRow,
  line: Line,
  pieces: List<Piece>,
  voice: Speaker,  // who it should sound like, which is its speaker unless it's in disguise
  marks: List<Mark>,
  clues: List<Clue>,
  evidence: Counts,
  verdict: Verdict,
  is_approved: Bool,
}

pub fn Review.subject(self) -> Speaker { verdict.subject(@evidence, @line.speaker, @voice) }

// Returns those of these clues that sway the ranking.
pub fn Review.sways(self, clues: [Clue]) -> List<Sway> {
  :ranked(ranking) = @verdict else return []
  verdict.sways(@evidence, @voice, clues, ranking)
}

// This is none unless a speech begins in the row.
pub fn Script.review_at(self, at: Size) -> Review? {
  @review(@rows[at].text, @rows[at].below, Span.one_row(at))
}

// Reviews `text` and the rows `below` that run on from it, as if they stood in place of the
// `replaced` ones. Returns none if nobody speaks in `text`.
pub fn Script.review(self, text: Str, below: [Text], replaced: Span) -> Review? {
  require replaced.start <= replaced.end <= @rows.size
  claim (result is not none) == (rows.meaning(text) is :speech(_))
  claim if result is some(review) {
    rows.meaning(text) == :speech(review.first_row)
      and review.line == Line {
        speaker: @cast.speaker(review.first_row.name),
        said: speeches.join(text, review.first_row, below).said,
      }
  }

  claim if result is some(review) {
    review.clues == habits.clues(review.line.said)
      and review.marks
        == rules.marks(@rules, review.line.speaker, words.split_finely(review.line.said))
  }

  // A row has this speaker just if it has this name, so every copy has the wording that's left out.
  claim if result is some(review) {
    every row in @rows {
      if rows.meaning(row.text) is :speech(first_row) {
        row.line is some(line)
          and line.said == speeches.join(row.text, first_row, row.below).said
          and (line.speaker == review.line.speaker)
            == (rows.name_key(first_row.name) == rows.name_key(review.first_row.name))
      }
    }
  }

  // The verdict comes from the evidence, which counts every line but this one, its earlier version
  // and the copies of both.
  claim if result is some(review) {
    identical(
      review.verdict,
      verdict.judge(review.evidence, review.subject(), review.clues, review.marks),
    )
  }

  claim if result is some(review) {
    every habit in verdict.habits_to_ask(review.clues) {
      every speaker: Speaker {
        review.evidence.get(habit, speaker)
          == @corpus.count_without(@own_versions(review.line, replaced), habit, speaker)
      }
    }
  }

  // The number that decides who has too few lines is how many wordings they have besides.
  claim if result is some(review) {
    every speaker: Speaker {
      review.evidence.get(:any_line, speaker) == corpus.other_line_count(
        @corpus.copies.keys(),
        @own_versions(review.line, replaced),
        speaker,
      )
    }
  }

  // The forbidden words are marked, whatever the verdict is.
  claim if result is some(review) {
    every rule in @rules {
      if rule.speaker == review.line.speaker {
        rules.marks_every_use(review.marks, rule, words.split_finely(review.line.said))
      }
    }
  }

  // The same, in terms of the rows alone: it's marked if a row forbids it, and only then.
  claim if result is some(review) {
    every phrase: Text, at: Int {
      if @forbids(review.first_row.name, phrase)
          and rules.use_at(phrase, review.line.said, at) is some((from, to)) {
        any mark in review.marks {
          mark.rule.kind is :forbidden and mark.start == from and mark.end == to
        }
      }
    }
  }

  claim if result is some(review) {
    every mark in review.marks {
      if mark.rule.kind is :forbidden {
        @forbids(review.first_row.name, mark.rule.phrase) and any at: Int {
          rules.use_at(mark.rule.phrase, review.line.said, at) == (mark.start, mark.end)
        }
      }
    }
  }

  claim if result is some(review) {
    review.is_approved == @approves(review.first_row.name, review.line.said)
  }

  // Only a line in disguise is judged as someone else. A draft that changes the speaker is left out
  // here, since it may also change who speaks in the script.
  claim if result is some(review) {
    if @keeps_speaker(review.line, replaced) {
      review.voice == (@voice_put_on(text) else review.line.speaker)
    }
  }

  claim if result is some(review) {
    (review.verdict is :too_few_lines(_))
      == (not verdict.has_enough_lines(review.evidence, review.line.speaker)
        or not verdict.has_enough_lines(review.evidence, review.voice))
  }

  :speech(first_row) = rows.meaning(text) else return none
  Joined { said, pieces } = take speeches.join(text, first_row, below)
  line = Line { speaker: @cast.speaker(first_row.name), said }
  var voice = line.speaker
  if first_row.poses_as is some(name) {
    proof speaks_if_counted(self, name)
    voice =
      disguised_as(line.speaker, name, @cast, @speech_counts, replaced.of(@rows)) else line.speaker
  }

  clues = habits.clues(line.said)
  marks = rules.marks(@rules, line.speaker, words.split_finely(line.said))
  evidence = @corpus.evidence(verdict.habits_to_ask(clues), @own_versions(line, replaced))
  judged = verdict.judge(evidence, verdict.subject(evidence, line.speaker, voice), clues, marks)
  is_approved = @approvals.has(approvals.of_line(first_row.name, line.said))
  Review { first_row, line, pieces, voice, marks, clues, evidence, verdict: judged, is_approved }
}

// Returns the wordings of `line`, and of each line that has one of the `replaced` rows.
fn Script.own_versions(self, line: Line, replaced: Span) -> List<Wording> {
  require replaced.start <= replaced.end <= @rows.size
  claim every wording: Wording {
    result.has(wording)
      == (wording == line.wording() or any first in 0..replaced.end {
        @rows[first].line is some(earlier)
          and earlier.wording() == wording
          and replaced.size() > 0
          and reaches(@rows, first, max(first, replaced.start))
      })
  }

  Span { start, end } = replaced
  var versions: List<Wording> = [line.wording()]
  first = if start < end { @first_row_of(start) else start } else { start }
  for at in first..end {
    invariant every wording: Wording {
      versions.has(wording)
        == (wording == line.wording() or any done in first..at {
          @rows[done].line is some(earlier) and earlier.wording() == wording
        })
    }

    if @rows[at].line is some(earlier) { versions.push(earlier.wording()) }
  }

  versions
}

spec fn Script.keeps_speaker(self, line: Line, replaced: Span) -> Bool {
  every row in @rows[replaced.start..replaced.end] {
    row.line is none or row.line?.speaker == line.speaker
  }
}

pub spec fn Script.forbids(self, name: Str, phrase: Text) -> Bool {
  any row in @rows {
    rows.meaning(row.text) is :declaration(declared)
      and declared.kind is :forbidden
      and rows.name_key(declared.name) == rows.name_key(name)
      and declared.phrases.has(phrase)
  }
}

// Says whether a row approves this speaker saying these words.
pub spec fn Script.approves(self, name: Str, said: Str) -> Bool {
  any row in @rows {
    rows.meaning(row.text) is :approval(approved_name, approved_words)
      and rows.name_key(approved_name) == rows.name_key(name)
      and words.bare(approved_words) == words.bare(said)
  }
}
