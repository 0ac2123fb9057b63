// Shows that a search for the next problem passes no row, and that taking out approvals, from the
// first of them to the last, leaves every other row.
part of app

proof fn one_row_is_that_far(from: Int, step: Int, distance: Int, count: Int) {
  require step == 1 or step == -1, 1 <= distance <= count
  claim every at in 0..count {
    if (step * (at - from) - 1).floor_mod(count) + 1 == distance {
      at == (from + step * distance).floor_mod(count)
    }
  }
}

proof fn only_the_span_approves(all: [Row], approval: Approval, start: Int, end: Int) {
  require 0 <= start <= end <= all.size
  require every at, row in all { start <= at < end or row.approval?.value != approval }
  claim all.filter(row => row.approval?.value != approval).map(row => row.text)
    == all.map(row => row.text)[..start]
      + all[start..end].filter(row => row.approval?.value != approval).map(row => row.text)
      + all.map(row => row.text)[end..]
}
