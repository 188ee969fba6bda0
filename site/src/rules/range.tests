fn between(low: Int, high: Int) -> Range { Range { low, high } }
fn at_least(low: Int) -> Range { between(low, unbounded) }
fn at_most(high: Int) -> Range { between(0, high) }

expect ranges_left([]).is_empty()

test "notes that agree leave what they have in common" {
  expect ranges_left([at_least(60), at_most(105), between(90, 110)]) == [between(90, 105)]
}

test "notes that only touch still agree, and notes that only just miss don't" {
  expect ranges_left([at_least(60), at_most(60)]) == [between(60, 60)]
  expect ranges_left([at_least(61), at_most(60)]) == [at_most(60), at_least(61)]
}

test "one note against five keeps its own range" {
  notes = List.filled(5, between(135, 165)) + [between(90, 110)]
  expect ranges_left(notes) == [between(90, 110), between(135, 165)]
}

test "a note that takes no side narrows both sides" {
  expect ranges_left([at_most(99), at_least(101), between(80, 120)])
    == [between(80, 99), between(101, 120)]
}

type Small = Int where 0 <= it <= 12

// A size is in a range unless some other size pleases all the same notes, and more besides.
fn is_unbeaten(size: Int, notes: [Range]) -> Bool {
  pleased = notes.filter(note => note.low <= size <= note.high)
  for rival in 0..=12 {
    if pleased.all(note => note.has(rival))
        and notes.count(note => note.has(rival)) > pleased.size {
      return false
    }
  }

  not pleased.is_empty()
}

test "the ranges match a search of every size, in any order" (ends: List<(Small, Small)>) {
  notes = ends.map(((a, b)) => between(min(a, b), max(a, b)))
  found = ranges_left(notes)
  for size in 0..=12 {
    expect found.any(range => range.has(size)) == is_unbeaten(size, notes)
  }

  expect ranges_left(notes.reversed()) == found
}
