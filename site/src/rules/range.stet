// Each note allows a range of sizes for a measure. This file works out what several notes allow
// together, and it never averages them or lets a majority win.

// The top of a range that has no ceiling. It's far above any size that a note can give.
pub const unbounded = 9_000_000_000_000_000

// Both ends are included. A range with no floor starts at 0.
pub data Range { low: Int, high: Int } where 0 <= low <= high <= unbounded

pub fn Range.has(self, size: Int) -> Bool { @low <= size <= @high }
pub fn Range.has_floor(self) -> Bool { @low > 0 }
pub fn Range.has_ceiling(self) -> Bool { @high < unbounded }
pub fn Range.covers(self, other: Range) -> Bool { @low <= other.low and other.high <= @high }
pub fn Range.conflicts_with(self, other: Range) -> Bool { @high < other.low or other.high < @low }

// A reading is one way to make sense of the notes: what's left when as many as can be true together
// are believed. Notes that agree have one reading, and notes that conflict have one for each side.
pub fn readings(notes: [Range]) -> List<Range> {
  // No note is outvoted, however many others are against it.
  claim every note in notes {
    any reading in result { note.covers(reading) }
  }

  // Nothing is averaged, and each reading is as narrow as the notes can make it.
  claim every reading in result { is_reading(reading, notes) }

  // No side is left out.
  claim every reading: Range {
    if is_reading(reading, notes) { result.has(reading) }
  }

  // The sides are kept apart, with the smallest first.
  claim every i in 1..result.size { result[i - 1].high < result[i].low }

  var found = List<Range>()
  for at, note in notes {
    invariant every reading in found { is_reading(reading, notes) }
    invariant every reading: Range {
      every seen in notes[..at] {
        if is_reading(reading, notes) and reading.high == seen.high { found.has(reading) }
      }
    }

    invariant every j in 0..found.size {
      every i in 0..j { found[i] != found[j] }
    }

    reading = reading_within(note, notes)
    if not found.has(reading) { found.push(reading) }
  }

  found.sort_by(reading => reading.low)

  found
}

// Both ends come from notes that allow all of it, and no note allows only a part of it.
pub spec fn is_reading(reading: Range, notes: [Range]) -> Bool {
  (any note in notes { note.low == reading.low and note.covers(reading) })
    and (any note in notes { note.high == reading.high and note.covers(reading) })
    and (every note in notes { note.covers(reading) or note.conflicts_with(reading) })
}

// Narrows one note to the highest floor that it can reach, and then to the next ceiling above that.
fn reading_within(note: Range, notes: [Range]) -> Range {
  proved require notes.has(note)
  claim note.covers(result) and is_reading(result, notes)
  claim every other: Range {
    if is_reading(other, notes) and other.high == note.high { result == other }
  }

  var low = note.low, high = note.high
  for at, other in notes {
    invariant note.low <= low <= note.high and any source in notes { source.low == low }
    invariant every seen in notes[..at] { seen.low <= low or seen.low > note.high }

    if low < other.low <= note.high { low = other.low }
  }

  for other in notes {
    if low <= other.high < high { high = other.high }
  }

  Range { low, high }
}

// While the notes agree, their one reading has just the sizes that all of them allow. So another
// note that agrees can narrow it, and can never widen it.
pub proof fn agreement_narrows(notes: [Range], size: Int) {
  require readings(notes).size == 1
  claim readings(notes)[0].has(size) == every note in notes { note.has(size) }
}

// Every conflict is noticed, and there are no false alarms.
pub proof fn conflicts_are_noticed(notes: [Range]) {
  claim (readings(notes).size > 1) == any a in notes {
    any b in notes { a.conflicts_with(b) }
  }
}

// Neither the order of the notes nor how often one is repeated makes any difference.
pub proof fn only_the_notes_matter(ours: [Range], theirs: [Range]) {
  require every note: Range { ours.has(note) == theirs.has(note) }
  claim if readings(ours) returns first and readings(theirs) returns second { first == second }

  if readings(ours) returns first and readings(theirs) returns second {
    prove every reading: Range { is_reading(reading, ours) == is_reading(reading, theirs) }
    same_members_sorted(first, second, (a, b) => a.low < b.low)
  }
}
