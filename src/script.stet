// A script's rows, and what has been learned from them.
import ./cast { Cast }
import ./corpus { Corpus, Counts, Line, Speaker }
import ./habits { Clue }
import ./portrait { Portrait }
import ./rows { Speech }
import ./rules { Mark, Rule }
import ./verdict { Sway, Verdict }
import ./words

// `text` is exactly what the file holds. `line` is none unless somebody speaks in it.
pub data Row { text: Text, line: Line? }

pub type Script {
  pub readonly rows: List<Row> = [],
  pub readonly cast: Cast = Cast.new(),
  pub readonly rules: List<Rule> = [],
  corpus: Corpus = Corpus.new(),
}

// What can be said about a line. The offsets of `marks` and `clues` count from `speech.start`.
pub data Review {
  speech: Speech,
  speaker: Speaker,
  marks: List<Mark>,
  clues: List<Clue>,
  evidence: Counts,
  verdict: Verdict,
}

// A reason to look at a row again. The most definite come first.
pub type Problem =
  | forbidden
  | borrowed(Speaker)
  | sounds_like(Speaker)
  | bad_declaration
  | silent_character  // A declaration names someone who has no lines, so it may be misspelled.

pub fn Script.new(texts: [Text]) -> Script {
  var script = Script {}
  script.splice(0, 0, texts)
  script
}

pub fn Script.texts(self) -> List<Text> { @rows.map(row => row.text) }

pub fn Script.has_texts(self, texts: [Text]) -> Bool {
  @rows.size == texts.size and every at in 0..texts.size { @rows[at].text == texts[at] }
}

// Replaces `count` rows, beginning with the one at `at`.
pub fn Script.splice(edit self, at: Size, count: Size, texts: [Text]) {
  require at + count <= @rows.size

  added = texts.map(text => read_row(edit @cast, text))
  for row in @rows[at..at + count] {
    if row.line is some(line) { @corpus.forget(line) }
  }

  for row in added {
    if row.line is some(line) { @corpus.learn(line) }
  }

  after = @rows.split_off(at + count)
  @rows.truncate(at)
  @rows.append(added)
  @rows.append(after)
  @rules = read_rules(edit @cast, @rows)
}

fn read_row(edit cast: Cast, text: Str) -> Row {
  :speech(speech) = rows.meaning(text) else return Row { text, line: none }
  Row { text, line: Line { speaker: cast.add(speech.name), said: text[speech.start..speech.end] } }
}

fn read_rules(edit cast: Cast, all: [Row]) -> List<Rule> {
  var rules = List<Rule>()
  for row in all {
    if row.line is none and rows.meaning(row.text) is :declaration(declared) {
      speaker = cast.add(declared.name)
      for phrase in declared.phrases { rules.push(Rule.new(declared.kind, speaker, phrase)) }
    }
  }

  rules
}

// Reviews `text` as if it stood in place of the row at `replacing`, or else were a new row. Returns
// none if nobody speaks in it.
pub fn Script.review(self, text: Str, replacing: Size?) -> Review? {
  :speech(speech) = rows.meaning(text) else return none
  line = Line { speaker: @cast.speaker(speech.name), said: text[speech.start..speech.end] }
  var left_out: List<Line> = [line]
  if replacing is some(at) and @rows[at].line is some(earlier) { left_out.push(earlier) }

  clues = habits.clues(line.said)
  marks = rules.marks(@rules, line.speaker, words.split_finely(line.said))
  evidence = @corpus.evidence(verdict.habits_to_ask(clues), left_out)
  judged = verdict.judge(evidence, line.speaker, clues, marks)
  Review { speech, speaker: line.speaker, marks, clues, evidence, verdict: judged }
}

pub fn Review.sways(self) -> List<Sway> {
  :ranked(ranking) = @verdict else return []
  verdict.sways(@evidence, @speaker, @clues, ranking)
}

pub fn Review.problem(self) -> Problem? {
  if @marks.any(mark => mark.rule.kind is :forbidden) { return :forbidden }
  if @marks.first_where(mark => mark.is_borrowed(@speaker, @marks)) is some(mark) {
    return :borrowed(mark.rule.speaker)
  }

  if @verdict is :ranked(ranking) and ranking.suspect is some(other) { return :sounds_like(other) }
  none
}

pub fn Script.problem(self, at: Size) -> Problem? {
  text = @rows[at].text
  if @review(text, at) is some(review) { return review.problem() }
  match rows.meaning(text) {
    :bad_declaration => :bad_declaration
    :declaration(declared) if @line_count(@cast.speaker(declared.name)) == 0 => :silent_character
    else => none
  }
}

// Copies of a line count as one.
pub fn Script.line_count(self, speaker: Speaker) -> Int {
  @corpus.evidence([:any_line], []).get(:any_line, speaker)
}

// Returns everyone who has a line, with how many they have, the most talkative first.
pub fn Script.speakers(self) -> List<(Speaker, Int)> {
  counts = @corpus.evidence([:any_line], [])
  all: List<(Speaker, Int)> =
    List.filled_by(@cast.names.size, at => (at, counts.get(:any_line, at)))
  all.filter(((_, count)) => count > 0).sorted_by(((_, count)) => -count)
}

pub fn Script.portrait(self, speaker: Speaker) -> Portrait? {
  portrait.draw(@corpus.evidence(@corpus.habits_of(speaker), []), speaker)
}
