// Relates the strands of a weave to the three versions, in whose terms `merge` makes its claims.
part of merge

// Nothing is lost or made up

proof fn new_rows_survive(strands: [Strand]) {
  spec base = weave.rows_in(strands, :base)
  spec ours = weave.rows_in(strands, :ours)
  spec theirs = weave.rows_in(strands, :theirs)

  require every strand in strands { strand.in_base or strand.in_ours or strand.in_theirs }

  claim every text: Text {
    if has_surplus(text, base, ours, theirs) {
      any strand in strands { strand.text == text and not strand.is_deleted() }
    }
  } by {
    surplus_survives(strands, text)
  }

  claim every at, strand in strands {
    strand.is_deleted() or ours.has(strand.text) or theirs.has(strand.text)
  } by {
    strand_is_a_row(strands, :ours, at)
  }
}

// A row that the two writers have more often than the base does has a strand that isn't deleted.
proof fn surplus_survives(strands: [Strand], text: Text) {
  claim if has_surplus(
    text,
    weave.rows_in(strands, :base),
    weave.rows_in(strands, :ours),
    weave.rows_in(strands, :theirs),
  ) {
    any strand in strands { strand.text == text and not strand.is_deleted() }
  }

  if strands.size > 0 { surplus_survives(strands[..strands.size - 1], text) }
}

proof fn strand_is_a_row(strands: [Strand], version: weave.Version, at: Int) {
  require 0 <= at < strands.size
  claim if strands[at].is_in(version) { weave.rows_in(strands, version).has(strands[at].text) }
}

// Rewrites of one row are in one passage

proof fn rewrites_are_found(strands: [Strand], census: Census) {
  spec base = weave.rows_in(strands, :base)
  spec ours = weave.rows_in(strands, :ours)
  spec theirs = weave.rows_in(strands, :theirs)

  require weave.is_weave_of(strands, base, ours, theirs)
    and is_census_of(census, base, ours, theirs)

  claim every row: Int, our: Int, their: Int {
    if are_two_rewrites(base, ours, theirs, row, our, their) {
      is_clash(
        strands,
        census,
        strand_of(strands, :base, row),
        strand_of(strands, :ours, our),
        strand_of(strands, :theirs, their),
      )
    }
  } by {
    rewrites_clash(strands, census, base, ours, theirs, row, our, their)
  }

  claim every row: Int, at: Int {
    if wrote_apart(base, ours, theirs) and is_rewrite(base, ours, theirs, row, at) {
      is_lone_rewrite(
        strands,
        census,
        strand_of(strands, :base, row),
        strand_of(strands, :ours, at),
      )
    }
  } by {
    rewrite_is_found(strands, census, :ours, row, at)
  }

  claim every row: Int, at: Int {
    if wrote_apart(base, ours, theirs) and is_rewrite(base, theirs, ours, row, at) {
      is_lone_rewrite(
        strands,
        census,
        strand_of(strands, :base, row),
        strand_of(strands, :theirs, at),
      )
    }
  } by {
    // The reason is the same as for ours.
    rewrite_is_found(strands, census, :theirs, row, at)
  }
}

proof fn rewrites_clash(
  strands: [Strand],
  census: Census,
  base: [Text],
  ours: [Text],
  theirs: [Text],
  row: Int,
  our: Int,
  their: Int,
) {
  require weave.is_weave_of(strands, base, ours, theirs)
  require is_census_of(census, base, ours, theirs)
  require are_two_rewrites(base, ours, theirs, row, our, their)
  claim is_clash(
    strands,
    census,
    strand_of(strands, :base, row),
    strand_of(strands, :ours, our),
    strand_of(strands, :theirs, their),
  )

  original = strand_of(strands, :base, row)
  by_us = strand_of(strands, :ours, our)
  by_them = strand_of(strands, :theirs, their)
  prove every version: weave.Version {
    strands[original].is_in(version) == (version is :base)
      and strands[by_us].is_in(version) == (version is :ours)
      and strands[by_them].is_in(version) == (version is :theirs)
  } by {
    strand_is_a_row(strands, version, original)
    strand_is_a_row(strands, version, by_us)
    strand_is_a_row(strands, version, by_them)
  }

  prove every at in 0..strands.size {
    if ends_passage(strands[at], census) {
      (at < by_us) == (at < original) and (at < by_them) == (at < original)
    }
  } by {
    prove is_landmark(strands[at].text, base, ours, theirs)
    is_above(strands, :base, at, original)
    is_above(strands, :ours, at, by_us)
    is_above(strands, :theirs, at, by_them)
  }
}

proof fn rewrite_is_found(
  strands: [Strand],
  census: Census,
  writer: weave.Version,
  row: Int,
  at: Int,
) {
  spec base = weave.rows_in(strands, :base)
  spec ours = weave.rows_in(strands, :ours)
  spec theirs = weave.rows_in(strands, :theirs)

  require is_census_of(census, base, ours, theirs) and wrote_apart(base, ours, theirs)
  require (writer is :ours and is_rewrite(base, ours, theirs, row, at))
    or (writer is :theirs and is_rewrite(base, theirs, ours, row, at))

  claim is_lone_rewrite(
    strands,
    census,
    strand_of(strands, :base, row),
    strand_of(strands, writer, at),
  )

  original = strand_of(strands, :base, row)
  rewrite = strand_of(strands, writer, at)
  prove every version: weave.Version {
    strands[original].is_in(version) == (version is :base)
      and strands[rewrite].is_in(version) == (version == writer)
  } by {
    strand_is_a_row(strands, version, original)
    strand_is_a_row(strands, version, rewrite)
  }

  prove every end in 0..strands.size {
    if ends_passage(strands[end], census) { (end < rewrite) == (end < original) }
  } by {
    prove is_landmark(strands[end].text, base, ours, theirs)
    is_above(strands, :base, end, original)
    is_above(strands, writer, end, rewrite)
  }
}

// Returns the position of the strand that's row `at` of a version.
spec fn strand_of(strands: [Strand], version: weave.Version, at: Int) -> Int {
  claim if 0 <= at < weave.rows_in(strands, version).size {
    0 <= result < strands.size
      and strands[result].is_in(version)
      and strands[result].text == weave.rows_in(strands, version)[at]
      and weave.rows_in(strands[..result], version) == weave.rows_in(strands, version)[..at]
  }

  if strands.size == 0 { return 0 }
  earlier = strands[..strands.size - 1]
  if at < weave.rows_in(earlier, version).size {
    strand_of(earlier, version, at)
  } else {
    earlier.size
  }
}

// A row that a version has only once is above a place just when its strand is.
proof fn is_above(strands: [Strand], version: weave.Version, at: Int, place: Int) {
  require 0 <= at < strands.size, 0 <= place <= strands.size, strands[at].is_in(version)
  require weave.rows_in(strands, version).count_of(strands[at].text) == 1
  claim weave.rows_in(strands[..place], version).has(strands[at].text) == (at < place)

  prove weave.rows_in(strands, version)
    == weave.rows_in(strands[..place], version) + weave.rows_in(strands[place..], version)

  if at >= place { strand_is_a_row(strands[place..], version, at - place) }
}

// Rows keep their speakers

proof fn unflagged_rows_are_said(strands: [Strand], flagged: [Bool], texts: [Text]) {
  require flagged.size == strands.size and flags.keeps_speakers(flagged, strands)
  require every strand in strands { strand.in_base or strand.in_ours or strand.in_theirs }
  require every place in 0..texts.size {
    any at in 0..strands.size { is_settled(texts, place, strands, at, flagged[at]) }
  }

  claim every place, saved in texts {
    speaker = speeches.last_speaker(texts[..place + 1])
    rows.has_tag(saved)
      or speeches.has_said_by(weave.rows_in(strands, :ours), saved, speaker)
      or speeches.has_said_by(weave.rows_in(strands, :theirs), saved, speaker)
  }

  prove every at, strand in strands {
    speaker = wrong_speakers.merged_speaker(strands, at)
    strand.is_deleted()
      or flagged[at]
      or speeches.has_said_by(weave.rows_in(strands, :ours), strand.text, speaker)
      or speeches.has_said_by(weave.rows_in(strands, :theirs), strand.text, speaker)
  } by {
    strand_is_said(strands, at, :ours)
    strand_is_said(strands, at, :theirs)
  }
}

// A landmark has a strand that's only flagged if it has the wrong speaker: the one that both
// writers left in place, or else the copy that was saved first.
proof fn landmarks_are_kept(strands: [Strand], census: Census, flagged: [Bool], texts: [Text]) {
  spec base = weave.rows_in(strands, :base)
  spec ours = weave.rows_in(strands, :ours)
  spec theirs = weave.rows_in(strands, :theirs)

  require is_census_of(census, base, ours, theirs)
  require flags.spares_landmarks(flagged, strands, census)
  require every at, strand in strands {
    if flagged[at] {
      any place in 0..texts.size { is_settled(texts, place, strands, at, true) }
    } else {
      strand.is_deleted() or texts.has(strand.text)
    }
  }

  claim every text: Text {
    if is_landmark(text, base, ours, theirs) {
      texts.has(text) or is_flagged_for_speaker(texts, text, ours, theirs)
    }
  } by {
    surplus_survives(strands, text)
  }

  prove every at, strand in strands {
    if is_landmark(strand.text, base, ours, theirs)
        and flagged[at]
        and wrong_speakers.is_judged(strands, at, true) {
      is_flagged_for_speaker(texts, strand.text, ours, theirs)
    }
  } by {
    strand_is_said(strands, at, :ours)
    strand_is_said(strands, at, :theirs)
  }
}

// Says whether the version has this strand's row with its speaker, and with no other if it has the
// row only once.
spec fn is_said_in(strands: [Strand], at: Int, version: weave.Version) -> Bool {
  texts = weave.rows_in(strands, version)
  speaker = wrong_speakers.speaker_in(strands, at, version)
  0 <= at < strands.size
    and speeches.has_said_by(texts, strands[at].text, speaker)
    and every other: Text? {
      if texts.count_of(strands[at].text) == 1
          and speeches.has_said_by(texts, strands[at].text, other) {
        other == speaker
      }
    }
}

proof fn strand_is_said(strands: [Strand], at: Int, version: weave.Version) {
  require 0 <= at < strands.size
  claim if strands[at].is_in(version) { is_said_in(strands, at, version) }

  if strands[at].is_in(version) {
    spec texts = weave.rows_in(strands, version)
    spec above = weave.rows_in(strands[..at], version)
    prove weave.rows_in(strands[..at + 1], version) == above + [strands[at].text]
    prove texts[above.size] == strands[at].text
      and texts[..above.size + 1] == above + [strands[at].text]
  }
}
