// Each note allows a range of sizes for a measure. This file works out what several notes allow
// together, and it never averages them or lets a majority win.

// The top of a range that has no ceiling. It's far above any size that a note can give.
pub const unbounded = 9_000_000_000_000_000

// Both ends are included. A range with no floor starts at 0.
pub data Range { low: Int, high: Int } where 0 <= low <= high <= unbounded

pub fn Range.has(self, size: Int) -> Bool { @low <= size <= @high }
pub fn Range.has_floor(self) -> Bool { @low > 0 }
pub fn Range.has_ceiling(self) -> Bool { @high < unbounded }
pub fn Range.covers(self, other: Range) -> Bool { @low <= other.low and other.high <= @high }
pub fn Range.conflicts_with(self, other: Range) -> Bool { @high < other.low or other.high < @low }

// Each range that's left when as many notes as can be true together are believed. Notes that agree
// leave one, and notes that conflict leave one for each side. `notes` has what each note allows.
pub fn ranges_left(notes: [Range]) -> List<Range> {
  // No note is outvoted, however many others are against it.
  claim every note in notes {
    any range in result { note.covers(range) }
  }

  // Nothing is averaged, and each range is as narrow as the notes can make it.
  claim every range in result { is_range_left(range, notes) }

  // No side is left out.
  claim every range: Range {
    if is_range_left(range, notes) { result.has(range) }
  }

  // The sides are kept apart, with the smallest first.
  claim every i in 1..result.size { result[i - 1].high < result[i].low }

  var found = List<Range>()
  for at, note in notes {
    invariant every range in found { is_range_left(range, notes) }
    invariant every range: Range {
      every seen in notes[..at] {
        if is_range_left(range, notes) and range.high == seen.high { found.has(range) }
      }
    }

    invariant every j in 0..found.size {
      every i in 0..j { found[i] != found[j] }
    }

    range = range_within(note, notes)
    if not found.has(range) { found.push(range) }
  }

  found.sort_by(range => range.low)

  found
}

// Both ends come from notes that allow all of it, and no note allows only a part of it.
pub spec fn is_range_left(range: Range, notes: [Range]) -> Bool {
  (any note in notes { note.low == range.low and note.covers(range) })
    and (any note in notes { note.high == range.high and note.covers(range) })
    and (every note in notes { note.covers(range) or note.conflicts_with(range) })
}

// Narrows one note to the highest floor that it can reach, and then to the next ceiling above that.
fn range_within(note: Range, notes: [Range]) -> Range {
  proved require notes.has(note)
  claim note.covers(result) and is_range_left(result, notes)
  claim every other: Range {
    if is_range_left(other, notes) and other.high == note.high { result == other }
  }

  var low = note.low, high = note.high
  for at, other in notes {
    invariant note.low <= low <= note.high and any source in notes { source.low == low }
    invariant every seen in notes[..at] { seen.low <= low or seen.low > note.high }

    if low < other.low <= note.high { low = other.low }
  }

  for other in notes {
    if low <= other.high < high { high = other.high }
  }

  Range { low, high }
}

// While the notes agree, their one range has just the sizes that all of them allow. So another
// note that agrees can narrow it, and can never widen it.
pub proof fn agreement_narrows(notes: [Range], size: Int) {
  require ranges_left(notes).size == 1
  claim ranges_left(notes)[0].has(size) == every note in notes { note.has(size) }
}

// Every conflict is noticed, and there are no false alarms.
pub proof fn conflicts_are_noticed(notes: [Range]) {
  claim (ranges_left(notes).size > 1) == any a in notes {
    any b in notes { a.conflicts_with(b) }
  }
}

// Neither the order of the notes nor how often one is repeated makes any difference.
pub proof fn only_the_notes_matter(ours: [Range], theirs: [Range]) {
  require every note: Range { ours.has(note) == theirs.has(note) }
  claim if ranges_left(ours) returns first and ranges_left(theirs) returns second {
    first == second
  }

  if ranges_left(ours) returns first and ranges_left(theirs) returns second {
    prove every range: Range { is_range_left(range, ours) == is_range_left(range, theirs) }
    same_members_sorted(first, second, (a, b) => a.low < b.low)
  }
}
