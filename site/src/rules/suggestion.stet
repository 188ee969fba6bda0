// Chooses the weight to try next.
import ./range { Range, unbounded }
import ./scale { Grams, Scale, Weight, heaviest }

// `liked` is a size that someone found right, which is worth trying again while it's in the range.
// The result is none if the range is too narrow or too far out to weigh.
pub fn suggest(range: Range, scale: Scale, liked: Int? = none) -> Grams? {
  claim if result is some(grams) { range.has(scale.size_of(grams)) }

  aim = if liked is some(size) and range.has(size) { size } else { aim_for(range) }
  weight_near(aim, range, scale)
}

fn weight_near(aim: Int, range: Range, scale: Scale) -> Grams? {
  claim if result is some(grams) { range.has(scale.size_of(grams)) }

  exact = scale.weight_reaching(aim) else heaviest
  for step in round_steps(exact) {
    grams = Grams.of(Weight.units((exact.units + step / 2) / step * step)) else continue
    if range.has(scale.size_of(grams)) { return grams }
  }

  // The aim may be at the very top of the range, and then the weight that reaches it is over.
  lighter = try Grams.of(exact - 0.01)
  if range.has(scale.size_of(lighter)) { lighter } else { none }
}

// The middle halves what's left, whichever way the tasting goes. With one end open, it steps a
// quarter away from the other.
fn aim_for(range: Range) -> Int {
  if not range.has_ceiling() { return min(range.low + range.low / 4, unbounded) }
  if not range.has_floor() { return range.high - range.high / 4 }
  range.low + (range.high - range.low) / 2
}

// The steps to round to, in hundredths of a gram, with the easiest to weigh first.
fn round_steps(grams: Grams) -> List<Int> {
  if grams >= 200.0 { [500, 100, 10, 1] } else if grams >= 10.0 { [100, 10, 1] } else { [10, 1] }
}

// A reading that believes a note never repeats that note's mistake, or makes a worse one.
pub proof fn mistakes_are_not_repeated(
  reading: Range,
  scale: Scale,
  liked: Int?,
  tried: Grams,
  next: Grams,
) {
  require suggest(reading, scale, liked) == next
  claim if scale.allowed_by(:too_much, tried).covers(reading) { next < tried }
  claim if scale.allowed_by(:too_little, tried).covers(reading) { next > tried }
}
