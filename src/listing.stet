// An open list of some of the script's rows.
import ./corpus { Speaker }
import ./script { Script }
import ./spans { Span }

pub type Filter = to_check | to_revisit | containing(Text)

// `all` is fixed when the list opens, so that a row whose flag is taken off by mistake doesn't
// vanish. On the list to check it has the worst first.
pub data Listing {
  filter: Filter,
  all: Frozen<List<Size>>,
  rows: Frozen<List<Size>>,  // those that are shown, in their order
  opened_at: Size,           // the row that was selected when the list opened
  is_worst_first: Bool = false,
  speaker: Speaker? = none,  // whose lines it's narrowed to
  chapter: Span? = none,     // the rows of the chapter that it's narrowed to
}

pub fn Listing.new(filter: Filter, take all: List<Size>, opened_at: Size) -> Listing {
  Listing { filter, rows: Frozen.of(all.sorted()), all: Frozen.of(all), opened_at }
}

pub fn Listing.toggle_order(edit self, script: Script) {
  @is_worst_first = not @is_worst_first
  @arrange(script)
}

pub fn Listing.toggle_speaker(edit self, script: Script, speaker: Speaker) {
  @speaker = if @speaker is none { speaker } else { none }
  @arrange(script)
}

pub fn Listing.toggle_chapter(edit self, script: Script, selected: Size) {
  @chapter = if @chapter is none { script.chapter_around(selected) } else { none }
  @arrange(script)
}

fn Listing.arrange(edit self, script: Script) {
  var shown = copy @all.value
  if @speaker is some(speaker) { shown.retain(at => script.speaker_at(at) == speaker) }
  if @chapter is some(chapter) { shown.retain(at => chapter.has(at)) }
  if not @is_worst_first { shown.sort() }
  @rows = Frozen.of(shown)
}

// The rows at `gone`, which are in order, have been taken out of the script.
pub fn Listing.take_out(edit self, gone: [Size]) {
  @all = Frozen.of(places_without(gone, @all.value))
  @rows = Frozen.of(places_without(gone, @rows.value))
  @opened_at = place_without(gone, @opened_at)
  @chapter = @chapter.map(chapter => Span {
    start: place_without(gone, chapter.start),
    end: place_without(gone, chapter.end),
  })
}

// Returns where a row is once those at `gone`, which are in order, have been taken out. For one of
// those, it's the place of the next.
pub fn place_without(gone: [Size], at: Size) -> Size {
  at - gone.partition_point(other => other < at)
}

fn places_without(gone: [Size], places: [Size]) -> List<Size> {
  is_gone = Set.of(gone)
  places.filter(at => not is_gone.has(at)).map(at => place_without(gone, at))
}
