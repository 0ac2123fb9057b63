// Counts how often each text appears.

pub fn tally(texts: [Text]) -> Map<Text, Int> {
  claim every text: Text { (result.get(text) else 0) == texts.count_of(text) }

  var counts = Map<Text, Int>()
  for text in texts { counts.get_or_insert(text, 0) += 1 }
  counts
}
