// Shows that counting the traces of a row is counting the row.
part of recovery

proof fn traces_are_the_rows(all: [Traced], mine: [Text]) {
  require are_traces_of(all, mine)
  claim every unflagged: Text {
    times_traced(all, unflagged) == times_in(mine, unflagged)
      and times_gone(all, unflagged) <= times_in(mine, unflagged)
      and (times_gone(all, unflagged) == 0 or any at, text in mine {
        rows.without_tag(text) == unflagged and speeches.has_company(mine, at)
      })
  }
}
