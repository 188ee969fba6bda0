// What the notes say about each measure, and where they disagree.
import ./box { RecipeBox }
import ./contradiction { contradicts, disagree, without_compromise }
import ./notes { Note, Subject, all_notes }
import ./range { Range, conflicts_are_noticed, ranges_left }
import ./scale { Grams, Scale, Verdict }
import ./suggestion { best_guess, can_be_weighed, is_about, suggest }
import ./written { is_written_in }

// `notes` are the ones that count, with the oldest first, and `ranges` are what they leave.
pub type Finding {
  pub readonly subject: Subject,
  pub readonly notes: List<Note>,
  pub readonly set_aside: List<Note>,
  pub readonly ranges: List<Range>,
}
  claim @ranges == ranges_left(@notes.map(note => note.allows))

pub type Findings = Map<Subject, Finding>

pub fn findings_in(box: RecipeBox) -> Findings {
  // Each note goes to the finding on its own subject, and to no other.
  claim every note in all_notes(box) { result.has(note.subject) }
  claim every subject, _ in result {
    any note in all_notes(box) { note.subject == subject }
  }

  claim every subject, finding in result {
    finding == Finding(subject, all_notes(box).filter(note => note.subject == subject))
  }

  // So no conflict in the box is hidden.
  claim every first: Note {
    every second: Note {
      if is_conflict_in(box, first, second) {
        result.get(first.subject) is some(finding) and finding.is_disputed()
      }
    }
  }

  // And none is made up.
  claim every subject, finding in result {
    if finding.is_disputed() {
      any first: Note {
        any second: Note {
          first.subject == subject and is_conflict_in(box, first, second)
        }
      }
    }
  }

  notes = all_notes(box)
  found = by_subject(notes)
  prove every subject, finding in found {
    finding.is_disputed() == any first in notes {
      any second in notes {
        first.subject == subject and second.subject == subject and disagree(first, second)
      }
    }
  }

  found
}

pub fn by_subject(notes: [Note]) -> Findings {
  claim every note in notes { result.has(note.subject) }
  claim every subject, _ in result {
    any note in notes { note.subject == subject }
  }

  claim every subject, finding in result {
    finding == Finding(subject, notes.filter(note => note.subject == subject))
  }

  groups = notes.group_by(note => note.subject)
  var found = Findings()
  for subject, group in groups {
    invariant every key, _ in groups { found.has(key) or _rest.has(key) }
    invariant every key, finding in found {
      groups.get(key) is some(it) and finding == Finding(key, it)
    }

    found[subject] = Finding(subject, group)
  }

  found
}

pub spec fn is_conflict_in(box: RecipeBox, first: Note, second: Note) -> Bool {
  is_written_in(first, box)
    and is_written_in(second, box)
    and first.subject == second.subject
    and disagree(first, second)
}

pub fn Finding.new(subject: Subject, all: [Note]) -> Finding {
  // A note counts unless it has been set aside, and then it's still kept.
  claim result.notes.map(note => note.source)
    == all.filter(note => not note.is_set_aside).map(note => note.source)
  claim result.set_aside == all.filter(note => note.is_set_aside) and result.subject == subject

  // A note that counts is kept as it is, apart from its leeway, and allows one of the ranges.
  claim every note in all {
    if not note.is_set_aside {
      (any kept in result.notes { is_kept_as(note, kept) })
        and any range in result.ranges { note.allows.covers(range) }
    }
  }

  claim result.is_disputed() == any first in all {
    any second in all { disagree(first, second) }
  }

  counted = all.filter(note => not note.is_set_aside)
  prove every note in counted { all.has(note) and not note.is_set_aside }
  weigh_up(subject, counted, all.filter(note => note.is_set_aside))
}

pub spec fn is_kept_as(note: Note, kept: Note) -> Bool {
  note.allows.covers(kept.allows)
    and (kept.source, kept.size, kept.grams, kept.opinion, kept.remark)
      == (note.source, note.size, note.grams, note.opinion, note.remark)
}

fn weigh_up(subject: Subject, counted: [Note], take set_aside: List<Note>) -> Finding {
  claim result.notes.size == counted.size
  claim every i in 0..counted.size { result.notes[i] == without_compromise(counted[i], counted) }

  // Two people who contradict each other are never made to look as if they agree.
  claim every i in 0..counted.size {
    every j in 0..counted.size {
      if contradicts(counted[i], counted[j]) {
        result.notes[i].allows.conflicts_with(result.notes[j].allows)
      }
    }
  }

  // Notes that agree are never made to look as if they don't.
  claim if result.is_disputed() {
    any first in counted {
      any second in counted {
        first.allows.conflicts_with(second.allows) or contradicts(first, second)
      }
    }
  }

  notes = counted.map(note => without_compromise(note, counted))
  prove every i in 0..counted.size {
    notes[i].allows == counted[i].allows or any other in counted {
      contradicts(other, counted[i]) or contradicts(counted[i], other)
    }
  }

  proof conflicts_are_noticed(notes.map(note => note.allows))
  Finding { subject, ranges: ranges_left(notes.map(note => note.allows)), notes, set_aside }
}

// How many of the notes allow this range.
pub fn Finding.support(self, range: Range) -> Int {
  claim result == @notes.count(it => it.allows.low <= range.low and range.high <= it.allows.high)

  @notes.count(note => note.allows.covers(range))
}

// The range to cook by. In a tie it's the lowest, since more can be added to a pot but none can
// be taken out.
pub fn Finding.leading(self) -> Range? {
  claim (result is none) == @notes.is_empty()
  claim if result is some(leader) { @ranges.has(leader) }
  claim if result is some(leader) {
    every other in @ranges {
      other == leader
        or @support(other) < @support(leader)
        or (@support(other) == @support(leader) and leader.high < other.low)
    }
  }

  @ranges.max_by(range => @support(range))
}

// The ranges that don't lead, with the lowest first.
pub fn Finding.trailing(self) -> List<Range> {
  claim result == @ranges.filter(range => @leading() != range)

  leader = @leading()
  @ranges.filter(range => leader != range)
}

// There's a weight for each range, unless one is too narrow to weigh. The leading one's is first.
pub fn Finding.suggestions(self, scale: Scale) -> List<Grams> {
  claim every grams in result {
    any range in @ranges { range.has(scale.size_of(grams)) }
  }

  claim every range in @ranges {
    if @suggestion(range, scale) is some(grams) { result.has(grams) }
  }

  // No weight is made by blending sides.
  claim every grams in result {
    any range in @ranges { @suggestion(range, scale) == grams }
  }

  claim if @leading() is some(leader) and @suggestion(leader, scale) is some(grams) {
    result.first() == grams
  }

  leader = @leading() else return []
  var weights = @trailing().filter_map(range => @suggestion(range, scale))
  if @suggestion(leader, scale) is some(grams) { weights.insert(0, grams) }
  weights
}

pub fn Finding.suggestion(self, range: Range, scale: Scale) -> Grams? {
  claim (result is not none) == can_be_weighed(range, scale)
  claim if result is some(grams) { range.has(scale.size_of(grams)) }

  // It's one that was found right, if the range has any, and otherwise the best guess.
  spec found_right =
    @notes.filter(note => note.opinion?.verdict == Verdict.right and range.has(note.size))
  claim if result is some(grams) {
    if found_right.last() is some(note) {
      is_about(grams, note.size, scale)
    } else {
      is_about(grams, best_guess(range), scale)
    }
  }

  // The same pot is given the very weight that was right for it.
  claim if found_right.last() is some(note) and scale.size_of(note.grams) == note.size {
    result == note.grams
  }

  liked = @notes.last_where(note => note.says(:right) and range.has(note.size))

  // A weight that means the same here as where it was liked isn't converted, and so isn't rounded.
  if liked is some(note) and scale.size_of(note.grams) == note.size { return note.grams }
  suggest(range, scale, liked?.size)
}

pub fn Finding.is_disputed(self) -> Bool { @ranges.size > 1 }

// One side of a disagreement, with the notes that speak for it.
pub data Side { key range: Range, notes: List<Note> }

// The notes that set a side's ends. Sides don't overlap, so a note sets the ends of two at most.
pub fn Side.deciding(self) -> List<Note> {
  @notes.filter(
    note => (@range.has_floor() and note.allows.low == @range.low)
      or (@range.has_ceiling() and note.allows.high == @range.high)
  )
}

pub fn Finding.sides(self) -> List<Side> {
  // Each range has its side, and a note is listed only on a side that it allows.
  claim result.map(side => side.range) == @ranges
  claim every side in result {
    every note in side.notes { @notes.has(note) and note.allows.covers(side.range) }
  }

  // A note that conflicts with another is always listed, and the two are never on the same side.
  claim every note in @notes {
    every other in @notes {
      if note.allows.conflicts_with(other.allows) {
        any side in result { side.notes.has(note) }
      }
    }
  }

  claim every side in result {
    every note in side.notes {
      every other in side.notes { not note.allows.conflicts_with(other.allows) }
    }
  }

  disputed = @notes.filter(note => @notes.any(other => note.allows.conflicts_with(other.allows)))
  sides = @ranges.map(range => side_of(range, disputed))

  // Every note allows some range, and so it's listed on that range's side.
  prove every i in 0..@notes.size {
    any range in @ranges { @notes.map(note => note.allows)[i].covers(range) }
  }

  sides
}

fn side_of(range: Range, disputed: [Note]) -> Side {
  claim every note in disputed { result.notes.has(note) == note.allows.covers(range) }

  Side { range, notes: disputed.filter(note => note.allows.covers(range)) }
}

pub table Progress | label: Str {
  unknown          | "No notes yet"
  narrowing        | "Narrowing"
  close            | "Close"
  disputed         | "Notes disagree"
}

// A range is close once its top is within a quarter of its bottom.
pub fn Finding.progress(self) -> Progress {
  claim (result == :unknown) == @notes.is_empty()
  claim (result == :disputed) == @is_disputed()
  claim (result == :close) == (@ranges.size == 1 and @ranges[0].high * 4 <= @ranges[0].low * 5)

  match @ranges {
    [] => :unknown
    [only] if only.high - only.low <= only.low / 4 => :close
    [_] => :narrowing
    else => :disputed
  }
}
