// Shows that rows can be brought back by one change, from the first of them to the last.
part of entries

pub proof fn only_the_span_differs(entries: [Entry], start: Int, end: Int) {
  require 0 <= start <= end <= entries.size
  require every at, entry in entries { start <= at < end or not entry.is_changed() }

  spec count = entries[start..end].count(entry => not entry.is_taken_out)
  claim start + count <= staying(entries).size
  claim entries.map(entry => entry.restored())
    == staying(entries)[..start]
      + entries[start..end].map(entry => entry.restored())
      + staying(entries)[start + count..]

  prove entries == entries[..start] + entries[start..end] + entries[end..]

  // Every entry above the span is already in the script.
  prove staying(entries[..start]) == entries[..start].map(entry => entry.restored())

  // So is every one below it.
  prove staying(entries[end..]) == entries[end..].map(entry => entry.restored())
}

pub proof fn one_more_entry(entries: [Entry], entry: Entry) {
  claim staying(entries + [entry])
    == if entry.is_taken_out { staying(entries) } else { staying(entries) + [entry.text] }
}
