// Says which rows need checking, and why.
part of script

// A reason to look at a row again. The most definite come first.
pub type Problem =
  | forbidden
  | borrowed(Speaker)
  | sounds_like(other: Speaker, own_share: F64)  // The share is that of the voice it should have.
  | bad_declaration
  | silent_character  // A declaration names someone who has no lines, so it may be misspelled.
  | idle_approval     // It covers no line.

// Says whether it's one of those that are marked ≈.
pub fn Problem.can_be_approved(self) -> Bool { self is :borrowed(_) | :sounds_like(_, _) }

// The worst has the lowest rank.
fn Problem.rank(self) -> (Int, F64) {
  match self {
    :forbidden => (0, 0.0)
    :borrowed(_) => (1, 0.0)
    :sounds_like(_, own_share) => (2, own_share)
    :bad_declaration | :silent_character | :idle_approval => (3, 0.0)
  }
}

pub fn Review.problem(self) -> Problem? {
  // An approval hides a ≈, and nothing else.
  claim if @is_approved and @doubt() is some(:borrowed(_) | :sounds_like(_, _)) {
    result is none
  } else {
    identical(result, @doubt())
  }

  doubt = try @doubt()
  if @is_approved and doubt.can_be_approved() { none } else { doubt }
}

// Returns the problem that the line would have if it weren't approved.
pub fn Review.doubt(self) -> Problem? {
  claim (result == :forbidden) == any mark in @marks { mark.rule.kind is :forbidden }
  claim if result is some(:sounds_like(other, _)) {
    @verdict is :ranked(ranking) and ranking.suspect == other
  }

  claim (result is not none)
    == ((any mark in @marks {
      mark.rule.kind is :forbidden or mark.is_borrowed(@voice, @marks)
    }) or (@verdict is :ranked(ranking) and ranking.suspect is not none))

  if @marks.any(mark => mark.rule.kind is :forbidden) { return :forbidden }
  if @marks.first_where(mark => mark.is_borrowed(@voice, @marks)) is some(mark) {
    return :borrowed(mark.rule.speaker)
  }

  if @verdict is :ranked(ranking) and ranking.suspect is some(other) {
    return :sounds_like(other, verdict.share_of(ranking.guesses, @voice))
  }

  none
}

pub spec fn Script.has_forbidden_use(self, row: Row) -> Bool {
  rows.meaning(row.text) is :speech(first_row) and any phrase: Text, at: Int {
    @forbids(first_row.name, phrase)
      and rules.use_at(phrase, speeches.join(row.text, first_row, row.below).said, at) is not none
  }
}

pub fn Script.problem(self, at: Size) -> Problem? {
  // A forbidden word is always the problem that's reported, whatever else is wrong.
  claim (result == :forbidden) == @has_forbidden_use(@rows[at])

  // A line only sounds like someone else if they, its speaker and any voice that's put on all have
  // enough lines without it.
  claim if result is some(:sounds_like(other, _)) {
    @rows[at].line is some(line)
      and other != (@voice_put_on(@rows[at].text) else line.speaker)
      and every speaker in [other, line.speaker, @voice_put_on(@rows[at].text) else line.speaker] {
        corpus.other_line_count(@corpus.copies.keys(), [line.wording()], speaker) >= 5
      }
  }

  // Only a speech's first row is a row to check.
  claim if rows.can_run_on(@rows[at].text) { result is none }

  // It agrees with the review that's shown beside the row.
  claim if @review_at(at) is some(review) { identical(result, review.problem()) }
  claim (result == :bad_declaration) == (rows.meaning(@rows[at].text) is :bad_declaration)

  // An approval is a problem just if it covers no line, in disguise or not.
  claim (result == :idle_approval)
    == (rows.meaning(@rows[at].text) is :approval(name, said)
      and not @has_wording(Line { speaker: @cast.speaker(name), said }.wording()))

  text = @rows[at].text
  if @review_at(at) is some(review) {
    prove @rows[at].line == review.line
    prove review.voice == (@voice_put_on(text) else review.line.speaker)
    spec left_out = @own_versions(review.line, Span.one_row(at))
    prove every wording: Wording { left_out.has(wording) == (wording == review.line.wording()) }
    proof leaving_out_only(@corpus.copies.keys(), left_out, review.line.wording())
    prove every speaker: Speaker {
      review.evidence.get(:any_line, speaker)
        == corpus.other_line_count(@corpus.copies.keys(), [review.line.wording()], speaker)
    }

    return review.problem()
  }

  match rows.meaning(text) {
    :bad_declaration => :bad_declaration
    :declaration(declared) if not @has_lines(@cast.speaker(declared.name)) => :silent_character
    :approval(name, said) if not @has_said(name, said) => :idle_approval
    else => none
  }
}

// Returns the rows that have a problem, the worst first, and otherwise in the script's order.
pub fn Script.rows_to_check(self) -> List<Size> {
  claim every at in 0..@rows.size { result.has(at) == (@problem(at) is not none) }

  ranks = List.filled_by(@rows.size, at => @problem(at)?.rank())
  all: List<Size> = List.filled_by(@rows.size, at => at)
  all.filter(at => ranks[at] is not none).sorted_by(at => ranks[at] else panic("it has a problem"))
}

pub spec fn Script.has_wording(self, wording: Wording) -> Bool {
  any row in @rows { row.line is some(line) and line.wording() == wording }
}

// Says whether the script has this line, or a copy of it.
pub fn Script.has_said(self, name: Str, said: Str) -> Bool {
  claim result == @has_wording(Line { speaker: @cast.speaker(name), said }.wording())

  wording = Line { speaker: @cast.speaker(name), said }.wording()
  proof learned_wordings_are_the_rows(self, wording)
  proof learned_unless_in_disguise(self)
  @corpus.copies.has(wording) or @posed.has(wording)
}
