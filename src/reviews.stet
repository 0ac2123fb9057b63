// Judges one line against the rest of the script.
part of script

// What can be said about a line. The offsets of `marks` and `clues` are in `line.said`.
pub data Review {
  first_row: FirstRow,
  line: Line,
  pieces: List<Piece>,
  voice: Speaker,  // who it should sound like, which is its speaker unless it's in disguise
  marks: List<Mark>,
  clues: List<Clue>,
  evidence: Counts,
  verdict: Verdict,
  is_approved: Bool,
}

pub fn Review.subject(self) -> Speaker { verdict.subject(@evidence, @line.speaker, @voice) }

// Returns those of these clues that sway the ranking.
pub fn Review.sways(self, clues: [Clue]) -> List<Sway> {
  :ranked(ranking) = @verdict else return []
  verdict.sways(@evidence, @voice, clues, ranking)
}

// This is none unless a speech begins in the row.
pub fn Script.review_at(self, at: Size) -> Review? {
  @review(@rows[at].text, @rows[at].below, Span.one_row(at))
}

// Reviews `text` and the rows `below` that run on from it, as if they stood in place of the
// `replaced` ones. Returns none if nobody speaks in `text`.
pub fn Script.review(self, text: Str, below: [Text], replaced: Span) -> Review? {
  require replaced.start <= replaced.end <= @rows.size
  claim (result is not none) == (rows.meaning(text) is :speech(_))
  claim if result is some(review) {
    review.is_of(self, text, below)
      and review.is_judged_by_other_lines(self, replaced)
      and review.has_its_voice(self, text, replaced)
      and review.marks_just_what_is_forbidden(self)
      and review.is_approved == @approves(review.first_row.name, review.line.said)
  }

  :speech(first_row) = rows.meaning(text) else return none
  Joined { said, pieces } = take speeches.join(text, first_row, below)
  line = Line { speaker: @cast.speaker(first_row.name), said }
  var voice = line.speaker
  if first_row.poses_as is some(name) {
    proof speaks_if_counted(self, name)
    voice =
      disguised_as(line.speaker, name, @cast, @speech_counts, replaced.of(@rows)) else line.speaker
  }

  clues = habits.clues(line.said)
  marks = rules.marks(@rules, line.speaker, words.split_finely(line.said))
  evidence = @corpus.evidence(verdict.habits_to_ask(clues), @own_versions(line, replaced))
  judged = verdict.judge(evidence, verdict.subject(evidence, line.speaker, voice), clues, marks)
  is_approved = @approvals.has(approvals.of_line(first_row.name, line.said))
  Review { first_row, line, pieces, voice, marks, clues, evidence, verdict: judged, is_approved }
}

// Returns the wordings of `line`, and of each line that has one of the `replaced` rows.
fn Script.own_versions(self, line: Line, replaced: Span) -> List<Wording> {
  require replaced.start <= replaced.end <= @rows.size
  claim every wording: Wording {
    result.has(wording)
      == (wording == line.wording() or any first in 0..replaced.end {
        @rows[first].line is some(earlier)
          and earlier.wording() == wording
          and replaced.size() > 0
          and reaches(@rows, first, max(first, replaced.start))
      })
  }

  Span { start, end } = replaced
  var versions: List<Wording> = [line.wording()]
  first = if start < end { @first_row_of(start) else start } else { start }
  for at in first..end {
    invariant every wording: Wording {
      versions.has(wording)
        == (wording == line.wording() or any done in first..at {
          @rows[done].line is some(earlier) and earlier.wording() == wording
        })
    }

    if @rows[at].line is some(earlier) { versions.push(earlier.wording()) }
  }

  versions
}

// What a review claims

// Says whether the review is of these rows.
pub spec fn Review.is_of(self, script: Script, text: Str, below: [Text]) -> Bool {
  rows.meaning(text) == :speech(@first_row)
    and @line.speaker == script.cast.speaker(@first_row.name)
    and @line.said == speeches.join(text, @first_row, below).said
    and @clues == habits.clues(@line.said)
    and @marks == rules.marks(script.rules, @line.speaker, words.split_finely(@line.said))
}

// Says whether the verdict comes from the evidence, and that counts every line but this one, its
// earlier version and the copies of both. So does the number that decides who has too few lines.
pub spec fn Review.is_judged_by_other_lines(self, script: Script, replaced: Span) -> Bool {
  left_out = script.own_versions(@line, replaced)
  identical(@verdict, verdict.judge(@evidence, @subject(), @clues, @marks))
    and (every habit in verdict.habits_to_ask(@clues) {
      every speaker: Speaker {
        @evidence.get(habit, speaker) == script.corpus.count_without(left_out, habit, speaker)
      }
    })
    and (every speaker: Speaker {
      @evidence.get(:any_line, speaker)
        == corpus.other_line_count(script.corpus.copies.keys(), left_out, speaker)
    })
    and @goes_by_name(script)
}

// Says whether a row has this speaker just if it has this name, so that every copy has the wording
// that's left out.
spec fn Review.goes_by_name(self, script: Script) -> Bool {
  every row in script.rows {
    if rows.meaning(row.text) is :speech(first_row) {
      row.line is some(line)
        and line.said == speeches.join(row.text, first_row, row.below).said
        and (line.speaker == @line.speaker)
          == (rows.name_key(first_row.name) == rows.name_key(@first_row.name))
    }
  }
}

// Says whether only a line in disguise is judged as someone else, and there's no verdict just if
// the speaker or that voice has too few lines. A draft that changes the speaker is left out of the
// first part, since it may also change who speaks in the script.
pub spec fn Review.has_its_voice(self, script: Script, text: Str, replaced: Span) -> Bool {
  (not script.keeps_speaker(@line, replaced)
      or @voice == (script.voice_put_on(text) else @line.speaker))
    and (@verdict is :too_few_lines(_))
      == (not verdict.has_enough_lines(@evidence, @line.speaker)
        or not verdict.has_enough_lines(@evidence, @voice))
}

// Says whether a phrase is marked wherever it's used if a row forbids it, and only then.
pub spec fn Review.marks_just_what_is_forbidden(self, script: Script) -> Bool {
  (every phrase: Text, at: Int {
    if script.forbids(@first_row.name, phrase)
        and rules.use_at(phrase, @line.said, at) is some((from, to)) {
      any mark in @marks {
        mark.rule.kind is :forbidden and mark.start == from and mark.end == to
      }
    }
  })
    and every mark in @marks {
      if mark.rule.kind is :forbidden {
        script.forbids(@first_row.name, mark.rule.phrase) and any at: Int {
          rules.use_at(mark.rule.phrase, @line.said, at) == (mark.start, mark.end)
        }
      }
    }
}

spec fn Script.keeps_speaker(self, line: Line, replaced: Span) -> Bool {
  every row in @rows[replaced.start..replaced.end] {
    row.line is none or row.line?.speaker == line.speaker
  }
}

pub spec fn Script.forbids(self, name: Str, phrase: Text) -> Bool {
  any row in @rows {
    rows.meaning(row.text) is :declaration(declared)
      and declared.kind is :forbidden
      and rows.name_key(declared.name) == rows.name_key(name)
      and declared.phrases.has(phrase)
  }
}

// Says whether a row approves this speaker saying these words.
pub spec fn Script.approves(self, name: Str, said: Str) -> Bool {
  any row in @rows {
    rows.meaning(row.text) is :approval(approved_name, approved_words)
      and rows.name_key(approved_name) == rows.name_key(name)
      and words.bare(approved_words) == words.bare(said)
  }
}
