// A script's rows, and what has been learned from them. This file keeps the two in step as the rows
// are edited, and the other parts only read them.
part characters, problems, reviews, proofs/script

import ./approvals { Approval }
import ./cast { Cast }
import ./corpus { Corpus, Counts, Line, Speaker, Wording }
import ./declarations { are_rules_of, read_rules }
import ./disguises {
  SpeechCounts, can_learn, count_speeches, disguise_of, disguised_as, is_evidence, speeches_of,
}
import ./habits { Clue }
import ./portrait { Portrait }
import ./reading { Row, are_joined, has_its_line, is_in_a_speech, reaches, read_rows }
import ./rows { FirstRow }
import ./rules { Mark, Rule }
import ./spans { Span }
import ./speeches { Joined, Piece }
import ./verdict { Sway, Verdict }
import ./words

pub type Script {
  pub readonly rows: List<Row> = [],
  pub readonly cast: Cast = Cast.new(),
  pub readonly rules: List<Rule> = [],
  corpus: Corpus = Corpus.new(),
  approvals: Set<Approval> = Set(),
  speech_counts: SpeechCounts = Map(),
  posed: Set<Wording> = Set(),  // the wordings of the rows that have a pose
}
  // What has been learned is what the rows say now, with nothing left of an earlier version.
  claim every line: Line { @corpus.repeats_of(line) == times_learned(@rows, line) }
  // Every line is learned unless it's in disguise.
  claim every row in @rows { row.is_learned == is_evidence(row, @cast, @speech_counts) }
  // Each row's line is what its text says, with the number that its speaker has now.
  claim every row in @rows { has_its_line(row, @cast) }
  // Each speech has the rows that run on from its label, and none past one that ends it.
  claim are_joined(@rows)
  // The rules are just those that the rows declare now.
  claim are_rules_of(@rules, @rows, @cast)
  claim every speaker: Speaker {
    (@speech_counts.get(speaker) else 0) == speeches_of(@rows, speaker)
  }
  claim every wording: Wording {
    @posed.has(wording) == any row in @rows { row.pose?.wording == wording }
  }

  // The approvals are just those that the rows give now.
  claim every row in @rows { approvals.is_read_from(row.approval?.value, row.text) }
  claim every approval: Approval {
    @approvals.has(approval) == any row in @rows { row.approval?.value == approval }
  }

spec fn times_learned(all: [Row], line: Line) -> Int {
  all.count(row => row.is_learned and row.line == line)
}

pub fn Script.new(texts: [Text]) -> Script {
  claim result.texts() == texts

  var script = Script {}
  script.splice(0, 0, texts)
  script
}

pub fn Script.texts(self) -> List<Text> { @rows.map(row => row.text) }

pub fn Script.has_texts(self, texts: [Text]) -> Bool {
  claim result == (@texts() == texts)

  @rows.size == texts.size and every at in 0..texts.size { @rows[at].text == texts[at] }
}

pub fn Script.texts_between(self, start: Size, end: Size) -> List<Text> {
  @rows[start..end].map(row => row.text)
}

// Returns the first row of the speech that this row is in, or none if nobody speaks in it.
pub fn Script.first_row_of(self, at: Size) -> Size? {
  require at < @rows.size
  claim every first: Size { (result == first) == reaches(@rows, first, at) }

  proof reading.depth_leads_to_the_first_row(@rows, at)
  if @rows[at].is_spoken() { at - @rows[at].depth } else { none }
}

pub fn Script.speaker_at(self, at: Size) -> Speaker? { @rows[try @first_row_of(at)].line?.speaker }

pub fn Script.chapter_around(self, at: Size) -> Span {
  start = @rows[..=at].find_last_where(row => rows.heading(row.text) is not none) else 0
  below = @rows[at + 1..]
  below_count = below.find_where(row => rows.heading(row.text) is not none) else below.size
  Span { start, end: at + 1 + below_count }
}

// Returns the rows that may be read differently if these are replaced. They take in any speech just
// above, and the rows below that could run on.
pub fn Script.reach_of(self, replaced: Span) -> Span {
  require replaced.start <= replaced.end <= @rows.size
  claim result.start <= replaced.start and replaced.end <= result.end <= @rows.size
  claim if result.start < replaced.start {
    @rows[result.start].line is not none
  } else {
    replaced.start == 0 or not is_in_a_speech(@rows[replaced.start - 1])
  }

  claim result.end == @rows.size or not rows.can_run_on(@rows[result.end].text)

  start = if replaced.start > 0 { @first_row_of(replaced.start - 1) else replaced.start } else { 0 }
  below = @rows[replaced.end..]
  below_count = below.find_where(row => not rows.can_run_on(row.text)) else below.size
  Span { start, end: replaced.end + below_count }
}

// Replaces `count` rows, beginning with the one at `at`.
pub fn Script.splice(edit self, at: Size, count: Size, texts: [Text]) {
  require at + count <= @rows.size
  claim @texts() == (old self).texts()[..at] + texts + (old self).texts()[at + count..]

  Span { start, end } = @reach_of(Span { start: at, end: at + count })
  added = read_rows(edit @cast, @texts_between(start, at) + texts + @texts_between(at + count, end))
  removed = @rows[start..end]
  spec spliced = @rows[..start] + added + @rows[end..]
  proof reading.joined_when_replaced(@rows, start, end, added)

  // The proof passes without this, but only after a long search.
  proof learned_when_replaced(@rows, start, end, added)
  for index, row in removed {
    invariant every line: Line {
      @corpus.repeats_of(line) == times_learned(@rows, line) - times_learned(removed[..index], line)
    }

    if row.is_learned and row.line is some(line) { @corpus.forget(line) }
  }

  after = @rows.split_off(end)
  @rows.truncate(start)
  @rows.append(added)
  @rows.append(after)
  prove @rows == spliced
  prove are_joined(@rows)
  prove @rows.map(row => row.text)
    == (old @rows).map(row => row.text)[..at]
      + texts
      + (old @rows).map(row => row.text)[at + count..]

  @rules = read_rules(edit @cast, @rows)
  @speech_counts = count_speeches(@rows)
  spec unlearned = @rows
  relearn(edit @corpus, edit @rows, @cast, @speech_counts)
  proof reading.joined_whatever_is_learned(unlearned, @rows)
  @approvals = Set.of(@rows.filter_map(row => row.approval?.value))
  @posed = Set.of(@rows.filter_map(row => row.pose?.wording))
}

// Learns the lines that aren't in disguise, and forgets those that are. An edit can change that for
// any row, since it may add a character's first line or take out their last.
fn relearn(edit learned: Corpus, edit all: List<Row>, cast: Cast, speech_counts: SpeechCounts) {
  proved require every line: Line { learned.repeats_of(line) == times_learned(all, line) }
  claim every line: Line { learned.repeats_of(line) == times_learned(all, line) }
  claim every speaker: Speaker { speeches_of(all, speaker) == speeches_of(old all, speaker) }
  claim all.size == (old all).size and every at, row in old all {
    all[at] == Row { ..row, is_learned: is_evidence(row, cast, speech_counts) }
  }

  for at in 0..all.size {
    should_learn = can_learn(all[at], cast, speech_counts)
    if should_learn != all[at].is_learned and all[at].line is some(line) {
      if should_learn { learned.learn(line) } else { learned.forget(line) }
    }

    all[at].is_learned = should_learn
  }
}

spec fn Script.speaks(self, name: Str) -> Bool {
  any row in @rows {
    rows.meaning(row.text) is :speech(first_row)
      and rows.name_key(first_row.name) == rows.name_key(name)
  }
}

// This is none unless the row is in disguise.
pub spec fn Script.voice_put_on(self, text: Str) -> Speaker? {
  if rows.meaning(text) is :speech(first_row)
      and first_row.poses_as is some(name)
      and rows.name_key(name) != rows.name_key(first_row.name)
      and @speaks(name) {
    @cast.number_of(name)
  } else {
    none
  }
}

// The lines that a review's evidence is drawn from are just those that the rows say, and not in
// disguise.
pub proof fn learned_lines_are_the_rows(script: Script, line: Line) {
  claim script.corpus.repeats.keys().has(line)
    == any row in script.rows { row.line == line and script.voice_put_on(row.text) is none }

  learned_unless_in_disguise(script)
}

// So are the wordings that count toward the 5.
pub proof fn learned_wordings_are_the_rows(script: Script, wording: Wording) {
  claim script.corpus.copies.keys().has(wording) == any row in script.rows {
    row.line is some(line) and line.wording() == wording and script.voice_put_on(row.text) is none
  }

  learned_unless_in_disguise(script)
  if script.corpus.copies.get(wording) is some(lines) {
    prove script.corpus.repeats.has(lines[0]) and lines[0].wording() == wording
    learned_lines_are_the_rows(script, lines[0])
  }
}
