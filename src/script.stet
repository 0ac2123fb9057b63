// A script's rows, and what has been learned from them.
part proofs/script

import ./approvals { Approval }
import ./cast { Cast }
import ./corpus { Corpus, Counts, Line, Speaker, Wording }
import ./declarations { are_rules_of, read_rules }
import ./disguises {
  SpeechCounts, can_learn, count_speeches, disguise_of, disguised_as, is_evidence, speeches_of,
}
import ./habits { Clue }
import ./portrait { Portrait }
import ./reading { Row, are_joined, has_its_line, is_in_a_speech, reaches, read_rows }
import ./rows { FirstRow }
import ./rules { Mark, Rule }
import ./speeches { Joined, Piece }
import ./verdict { Sway, Verdict }
import ./words

pub type Script {
  pub readonly rows: List<Row> = [],
  pub readonly cast: Cast = Cast.new(),
  pub readonly rules: List<Rule> = [],
  corpus: Corpus = Corpus.new(),
  approvals: Set<Approval> = Set(),
  speech_counts: SpeechCounts = Map(),
  posed: Set<Wording> = Set(),  // the wordings of the rows that have a pose
}
  // What has been learned is what the rows say now, with nothing left of an earlier version.
  claim every line: Line { @corpus.repeats_of(line) == times_learned(@rows, line) }
  // Every line is learned unless it's in disguise.
  claim every row in @rows { row.is_learned == is_evidence(row, @cast, @speech_counts) }
  // Each row's line is what its text says, with the number that its speaker has now.
  claim every row in @rows { has_its_line(row, @cast) }
  // Each speech has the rows that run on from its label, and none past one that ends it.
  claim are_joined(@rows)
  // The rules are just those that the rows declare now.
  claim are_rules_of(@rules, @rows, @cast)
  claim every speaker: Speaker {
    (@speech_counts.get(speaker) else 0) == speeches_of(@rows, speaker)
  }
  claim every wording: Wording {
    @posed.has(wording) == any row in @rows { row.pose?.wording == wording }
  }

  // The approvals are just those that the rows give now.
  claim every row in @rows { approvals.is_read_from(row.approval?.value, row.text) }
  claim every approval: Approval {
    @approvals.has(approval) == any row in @rows { row.approval?.value == approval }
  }

spec fn times_learned(all: [Row], line: Line) -> Int {
  all.count(row => row.is_learned and row.line == line)
}

// What can be said about a line. The offsets of `marks` and `clues` are in `line.said`.
pub data Review {
  first_row: FirstRow,
  line: Line,
  pieces: List<Piece>,
  voice: Speaker,  // who it should sound like, which is its speaker unless it's in disguise
  marks: List<Mark>,
  clues: List<Clue>,
  evidence: Counts,
  verdict: Verdict,
  is_approved: Bool,
}

// A reason to look at a row again. The most definite come first.
pub type Problem =
  | forbidden
  | borrowed(Speaker)
  | sounds_like(other: Speaker, own_share: F64)  // The share is that of the voice it should have.
  | bad_declaration
  | silent_character  // A declaration names someone who has no lines, so it may be misspelled.
  | idle_approval     // It covers no line.

// Says whether it's one of those that are marked ≈.
pub fn Problem.can_be_approved(self) -> Bool { self is :borrowed(_) | :sounds_like(_, _) }

// The worst has the lowest rank.
fn Problem.rank(self) -> (Int, F64) {
  match self {
    :forbidden => (0, 0.0)
    :borrowed(_) => (1, 0.0)
    :sounds_like(_, own_share) => (2, own_share)
    :bad_declaration | :silent_character | :idle_approval => (3, 0.0)
  }
}

pub fn Script.new(texts: [Text]) -> Script {
  claim result.texts() == texts

  var script = Script {}
  script.splice(0, 0, texts)
  script
}

pub fn Script.texts(self) -> List<Text> { @rows.map(row => row.text) }

pub fn Script.has_texts(self, texts: [Text]) -> Bool {
  claim result == (@texts() == texts)

  @rows.size == texts.size and every at in 0..texts.size { @rows[at].text == texts[at] }
}

pub fn Script.texts_between(self, start: Size, end: Size) -> List<Text> {
  @rows[start..end].map(row => row.text)
}

// Returns the first row of the speech that this row is in, or none if nobody speaks in it.
pub fn Script.first_row_of(self, at: Size) -> Size? {
  require at < @rows.size
  claim every first: Size { (result == first) == reaches(@rows, first, at) }

  proof reading.depth_leads_to_the_first_row(@rows, at)
  if @rows[at].is_spoken() { at - @rows[at].depth } else { none }
}

pub fn Script.speaker_at(self, at: Size) -> Speaker? { @rows[try @first_row_of(at)].line?.speaker }

// Returns where the rows start and end that may be read differently if these are replaced. They
// take in any speech just above, and the rows below that could run on.
pub fn Script.reach_of(self, at: Size, count: Size) -> (Size, Size) {
  require at + count <= @rows.size
  claim result.0 <= at and at + count <= result.1 <= @rows.size
  claim if result.0 < at {
    @rows[result.0].line is not none
  } else {
    at == 0 or not is_in_a_speech(@rows[at - 1])
  }

  claim result.1 == @rows.size or not rows.can_run_on(@rows[result.1].text)

  start = if at > 0 { @first_row_of(at - 1) else at } else { 0 }
  after = @rows[at + count..]
  (start, at + count + (after.find_where(row => not rows.can_run_on(row.text)) else after.size))
}

// Replaces `count` rows, beginning with the one at `at`.
pub fn Script.splice(edit self, at: Size, count: Size, texts: [Text]) {
  require at + count <= @rows.size
  claim @texts() == (old self).texts()[..at] + texts + (old self).texts()[at + count..]

  (start, end) = @reach_of(at, count)
  added = read_rows(edit @cast, @texts_between(start, at) + texts + @texts_between(at + count, end))
  removed = @rows[start..end]
  spec spliced = @rows[..start] + added + @rows[end..]
  proof reading.joined_when_replaced(@rows, start, end, added)

  // The proof passes without this, but only after a long search.
  proof learned_when_replaced(@rows, start, end, added)
  for index, row in removed {
    invariant every line: Line {
      @corpus.repeats_of(line) == times_learned(@rows, line) - times_learned(removed[..index], line)
    }

    if row.is_learned and row.line is some(line) { @corpus.forget(line) }
  }

  after = @rows.split_off(end)
  @rows.truncate(start)
  @rows.append(added)
  @rows.append(after)
  prove @rows == spliced
  prove are_joined(@rows)
  prove @rows.map(row => row.text)
    == (old @rows).map(row => row.text)[..at]
      + texts
      + (old @rows).map(row => row.text)[at + count..]

  @rules = read_rules(edit @cast, @rows)
  @speech_counts = count_speeches(@rows)
  spec unlearned = @rows
  relearn(edit @corpus, edit @rows, @cast, @speech_counts)
  proof reading.joined_whatever_is_learned(unlearned, @rows)
  @approvals = Set.of(@rows.filter_map(row => row.approval?.value))
  @posed = Set.of(@rows.filter_map(row => row.pose?.wording))
}

// Learns the lines that aren't in disguise, and forgets those that are. An edit can change that for
// any row, since it may add a character's first line or take out their last.
fn relearn(edit learned: Corpus, edit all: List<Row>, cast: Cast, speech_counts: SpeechCounts) {
  proved require every line: Line { learned.repeats_of(line) == times_learned(all, line) }
  claim every line: Line { learned.repeats_of(line) == times_learned(all, line) }
  claim every speaker: Speaker { speeches_of(all, speaker) == speeches_of(old all, speaker) }
  claim all.size == (old all).size and every at, row in old all {
    all[at] == Row { ..row, is_learned: is_evidence(row, cast, speech_counts) }
  }

  for at in 0..all.size {
    should_learn = can_learn(all[at], cast, speech_counts)
    if should_learn != all[at].is_learned and all[at].line is some(line) {
      if should_learn { learned.learn(line) } else { learned.forget(line) }
    }

    all[at].is_learned = should_learn
  }
}

pub spec fn Script.forbids(self, name: Str, phrase: Text) -> Bool {
  any row in @rows {
    rows.meaning(row.text) is :declaration(declared)
      and declared.kind is :forbidden
      and rows.name_key(declared.name) == rows.name_key(name)
      and declared.phrases.has(phrase)
  }
}

// Says whether a row approves this speaker saying these words.
pub spec fn Script.approves(self, name: Str, said: Str) -> Bool {
  any row in @rows {
    rows.meaning(row.text) is :approval(approved_name, approved_words)
      and rows.name_key(approved_name) == rows.name_key(name)
      and words.bare(approved_words) == words.bare(said)
  }
}

pub spec fn Script.has_wording(self, wording: Wording) -> Bool {
  any row in @rows { row.line is some(line) and line.wording() == wording }
}

spec fn Script.speaks(self, name: Str) -> Bool {
  any row in @rows {
    rows.meaning(row.text) is :speech(first_row)
      and rows.name_key(first_row.name) == rows.name_key(name)
  }
}

// This is none unless the row is in disguise.
pub spec fn Script.voice_put_on(self, text: Str) -> Speaker? {
  if rows.meaning(text) is :speech(first_row)
      and first_row.poses_as is some(name)
      and rows.name_key(name) != rows.name_key(first_row.name)
      and @speaks(name) {
    @cast.number_of(name)
  } else {
    none
  }
}

spec fn Script.keeps_speaker(self, line: Line, start: Size, end: Size) -> Bool {
  every row in @rows[start..end] { row.line is none or row.line?.speaker == line.speaker }
}

// Returns the wordings of `line`, and of each line that has one of the rows from `start` to `end`.
fn Script.own_versions(self, line: Line, start: Size, end: Size) -> List<Wording> {
  require start <= end <= @rows.size
  claim every wording: Wording {
    result.has(wording)
      == (wording == line.wording() or any first in 0..end {
        @rows[first].line is some(earlier)
          and earlier.wording() == wording
          and start < end
          and reaches(@rows, first, max(first, start))
      })
  }

  var versions: List<Wording> = [line.wording()]
  first = if start < end { @first_row_of(start) else start } else { start }
  for at in first..end {
    invariant every wording: Wording {
      versions.has(wording)
        == (wording == line.wording() or any done in first..at {
          @rows[done].line is some(earlier) and earlier.wording() == wording
        })
    }

    if @rows[at].line is some(earlier) { versions.push(earlier.wording()) }
  }

  versions
}

// Reviews `text` and the rows `below` that run on from it, as if they stood in place of the rows
// from `start` to `end`. Returns none if nobody speaks in `text`.
pub fn Script.review(self, text: Str, below: [Text], start: Size, end: Size) -> Review? {
  require start <= end <= @rows.size
  claim (result is not none) == (rows.meaning(text) is :speech(_))
  claim if result is some(review) {
    rows.meaning(text) == :speech(review.first_row)
      and review.line == Line {
        speaker: @cast.speaker(review.first_row.name),
        said: speeches.join(text, review.first_row, below).said,
      }
  }

  claim if result is some(review) {
    review.clues == habits.clues(review.line.said)
      and review.marks
        == rules.marks(@rules, review.line.speaker, words.split_finely(review.line.said))
  }

  // A row has this speaker just if it has this name, so every copy has the wording that's left out.
  claim if result is some(review) {
    every row in @rows {
      if rows.meaning(row.text) is :speech(first_row) {
        row.line is some(line)
          and line.said == speeches.join(row.text, first_row, row.below).said
          and (line.speaker == review.line.speaker)
            == (rows.name_key(first_row.name) == rows.name_key(review.first_row.name))
      }
    }
  }

  // The verdict comes from the evidence, which counts every line but this one, its earlier version
  // and the copies of both.
  claim if result is some(review) {
    identical(
      review.verdict,
      verdict.judge(review.evidence, review.subject(), review.clues, review.marks),
    )
  }

  claim if result is some(review) {
    every habit in verdict.habits_to_ask(review.clues) {
      every speaker: Speaker {
        review.evidence.get(habit, speaker)
          == @corpus.count_without(@own_versions(review.line, start, end), habit, speaker)
      }
    }
  }

  // The number that decides who has too few lines is how many wordings they have besides.
  claim if result is some(review) {
    every speaker: Speaker {
      review.evidence.get(:any_line, speaker) == corpus.other_line_count(
        @corpus.copies.keys(),
        @own_versions(review.line, start, end),
        speaker,
      )
    }
  }

  // The forbidden words are marked, whatever the verdict is.
  claim if result is some(review) {
    every rule in @rules {
      if rule.speaker == review.line.speaker {
        rules.marks_every_use(review.marks, rule, words.split_finely(review.line.said))
      }
    }
  }

  // The same, in terms of the rows alone: it's marked if a row forbids it, and only then.
  claim if result is some(review) {
    every phrase: Text, at: Int {
      if @forbids(review.first_row.name, phrase)
          and rules.use_at(phrase, review.line.said, at) is some((from, to)) {
        any mark in review.marks {
          mark.rule.kind is :forbidden and mark.start == from and mark.end == to
        }
      }
    }
  }

  claim if result is some(review) {
    every mark in review.marks {
      if mark.rule.kind is :forbidden {
        @forbids(review.first_row.name, mark.rule.phrase) and any at: Int {
          rules.use_at(mark.rule.phrase, review.line.said, at) == (mark.start, mark.end)
        }
      }
    }
  }

  claim if result is some(review) {
    review.is_approved == @approves(review.first_row.name, review.line.said)
  }

  // Only a line in disguise is judged as someone else. A draft that changes the speaker is left out
  // here, since it may also change who speaks in the script.
  claim if result is some(review) {
    if @keeps_speaker(review.line, start, end) {
      review.voice == (@voice_put_on(text) else review.line.speaker)
    }
  }

  claim if result is some(review) {
    (review.verdict is :too_few_lines(_))
      == (not verdict.has_enough_lines(review.evidence, review.line.speaker)
        or not verdict.has_enough_lines(review.evidence, review.voice))
  }

  :speech(first_row) = rows.meaning(text) else return none
  Joined { said, pieces } = take speeches.join(text, first_row, below)
  line = Line { speaker: @cast.speaker(first_row.name), said }
  var voice = line.speaker
  if first_row.poses_as is some(name) {
    proof speaks_if_counted(self, name)
    voice =
      disguised_as(line.speaker, name, @cast, @speech_counts, @rows[start..end]) else line.speaker
  }

  clues = habits.clues(line.said)
  marks = rules.marks(@rules, line.speaker, words.split_finely(line.said))
  evidence = @corpus.evidence(verdict.habits_to_ask(clues), @own_versions(line, start, end))
  judged = verdict.judge(evidence, verdict.subject(evidence, line.speaker, voice), clues, marks)
  is_approved = @approvals.has(approvals.of_line(first_row.name, line.said))
  Review { first_row, line, pieces, voice, marks, clues, evidence, verdict: judged, is_approved }
}

// This is none unless a speech begins in the row.
pub fn Script.review_at(self, at: Size) -> Review? {
  @review(@rows[at].text, @rows[at].below, at, at + 1)
}

// The lines that a review's evidence is drawn from are just those that the rows say, and not in
// disguise.
pub proof fn learned_lines_are_the_rows(script: Script, line: Line) {
  claim script.corpus.repeats.keys().has(line)
    == any row in script.rows { row.line == line and script.voice_put_on(row.text) is none }

  learned_unless_in_disguise(script)
}

// So are the wordings that count toward the 5.
pub proof fn learned_wordings_are_the_rows(script: Script, wording: Wording) {
  claim script.corpus.copies.keys().has(wording) == any row in script.rows {
    row.line is some(line) and line.wording() == wording and script.voice_put_on(row.text) is none
  }

  learned_unless_in_disguise(script)
  if script.corpus.copies.get(wording) is some(lines) {
    prove script.corpus.repeats.has(lines[0]) and lines[0].wording() == wording
    learned_lines_are_the_rows(script, lines[0])
  }
}

pub fn Review.subject(self) -> Speaker { verdict.subject(@evidence, @line.speaker, @voice) }

// Returns those of these clues that sway the ranking.
pub fn Review.sways(self, clues: [Clue]) -> List<Sway> {
  :ranked(ranking) = @verdict else return []
  verdict.sways(@evidence, @voice, clues, ranking)
}

pub fn Review.problem(self) -> Problem? {
  // An approval hides a ≈, and nothing else.
  claim if @is_approved and @doubt() is some(:borrowed(_) | :sounds_like(_, _)) {
    result is none
  } else {
    identical(result, @doubt())
  }

  doubt = try @doubt()
  if @is_approved and doubt.can_be_approved() { none } else { doubt }
}

// Returns the problem that the line would have if it weren't approved.
pub fn Review.doubt(self) -> Problem? {
  claim (result == :forbidden) == any mark in @marks { mark.rule.kind is :forbidden }
  claim if result is some(:sounds_like(other, _)) {
    @verdict is :ranked(ranking) and ranking.suspect == other
  }

  claim (result is not none)
    == ((any mark in @marks {
      mark.rule.kind is :forbidden or mark.is_borrowed(@voice, @marks)
    }) or (@verdict is :ranked(ranking) and ranking.suspect is not none))

  if @marks.any(mark => mark.rule.kind is :forbidden) { return :forbidden }
  if @marks.first_where(mark => mark.is_borrowed(@voice, @marks)) is some(mark) {
    return :borrowed(mark.rule.speaker)
  }

  if @verdict is :ranked(ranking) and ranking.suspect is some(other) {
    return :sounds_like(other, verdict.share_of(ranking.guesses, @voice))
  }

  none
}

pub spec fn Script.has_forbidden_use(self, row: Row) -> Bool {
  rows.meaning(row.text) is :speech(first_row) and any phrase: Text, at: Int {
    @forbids(first_row.name, phrase)
      and rules.use_at(phrase, speeches.join(row.text, first_row, row.below).said, at) is not none
  }
}

pub fn Script.problem(self, at: Size) -> Problem? {
  // A forbidden word is always the problem that's reported, whatever else is wrong.
  claim (result == :forbidden) == @has_forbidden_use(@rows[at])

  // A line only sounds like someone else if they, its speaker and any voice that's put on all have
  // enough lines without it.
  claim if result is some(:sounds_like(other, _)) {
    @rows[at].line is some(line)
      and other != (@voice_put_on(@rows[at].text) else line.speaker)
      and every speaker in [other, line.speaker, @voice_put_on(@rows[at].text) else line.speaker] {
        corpus.other_line_count(@corpus.copies.keys(), [line.wording()], speaker) >= 5
      }
  }

  // Only a speech's first row is a row to check.
  claim if rows.can_run_on(@rows[at].text) { result is none }

  // It agrees with the review that's shown beside the row.
  claim if @review_at(at) is some(review) { identical(result, review.problem()) }
  claim (result == :bad_declaration) == (rows.meaning(@rows[at].text) is :bad_declaration)

  // An approval is a problem just if it covers no line, in disguise or not.
  claim (result == :idle_approval)
    == (rows.meaning(@rows[at].text) is :approval(name, said)
      and not @has_wording(Line { speaker: @cast.speaker(name), said }.wording()))

  text = @rows[at].text
  if @review_at(at) is some(review) {
    prove @rows[at].line == review.line
    prove review.voice == (@voice_put_on(text) else review.line.speaker)
    spec left_out = @own_versions(review.line, at, at + 1)
    prove every wording: Wording { left_out.has(wording) == (wording == review.line.wording()) }
    proof leaving_out_only(@corpus.copies.keys(), left_out, review.line.wording())
    prove every speaker: Speaker {
      review.evidence.get(:any_line, speaker)
        == corpus.other_line_count(@corpus.copies.keys(), [review.line.wording()], speaker)
    }

    return review.problem()
  }

  match rows.meaning(text) {
    :bad_declaration => :bad_declaration
    :declaration(declared) if not @has_lines(@cast.speaker(declared.name)) => :silent_character
    :approval(name, said) if not @has_said(name, said) => :idle_approval
    else => none
  }
}

// Returns the rows that have a problem, the worst first, and otherwise in the script's order.
pub fn Script.rows_to_check(self) -> List<Size> {
  claim every at in 0..@rows.size { result.has(at) == (@problem(at) is not none) }

  ranks = List.filled_by(@rows.size, at => @problem(at)?.rank())
  all: List<Size> = List.filled_by(@rows.size, at => at)
  all.filter(at => ranks[at] is not none).sorted_by(at => ranks[at] else panic("it has a problem"))
}

// Says whether the script has this line, or a copy of it.
pub fn Script.has_said(self, name: Str, said: Str) -> Bool {
  claim result == @has_wording(Line { speaker: @cast.speaker(name), said }.wording())

  wording = Line { speaker: @cast.speaker(name), said }.wording()
  proof learned_wordings_are_the_rows(self, wording)
  proof learned_unless_in_disguise(self)
  @corpus.copies.has(wording) or @posed.has(wording)
}

// Returns the first row of the chapter that this row is in, and the first one after it.
pub fn Script.chapter_around(self, at: Size) -> (Size, Size) {
  start = @rows[..=at].find_last_where(row => rows.heading(row.text) is not none) else 0
  below = @rows[at + 1..]
  (start, at + 1 + (below.find_where(row => rows.heading(row.text) is not none) else below.size))
}

pub fn Script.has_lines(self, speaker: Speaker) -> Bool { (@speech_counts.get(speaker) else 0) > 0 }

// Returns everyone who has a line, the most talkative first, with how many lines with words they
// have. Copies count as one, and lines in disguise don't count.
pub fn Script.speaking_cast(self) -> List<(Speaker, Int)> {
  counts = @corpus.evidence([:any_line], [])
  all: List<(Speaker, Int)> =
    List.filled_by(@cast.names.size, at => (at, counts.get(:any_line, at)))
  all.filter(((speaker, _)) => @has_lines(speaker)).sorted_by(((_, count)) => -count)
}

// The cast also remembers names that have since been deleted or corrected.
pub fn Script.names_in_use(self) -> List<Text> {
  in_use =
    Set.of(@speaking_cast().map(((speaker, _)) => speaker) + @rules.map(rule => rule.speaker))
  in_use.keys().map(speaker => @cast.names[speaker])
}

pub fn Script.portrait(self, speaker: Speaker) -> Portrait? {
  portrait.draw(@corpus.evidence(@corpus.habits_of(speaker), []), speaker)
}
