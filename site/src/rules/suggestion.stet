// Chooses the weight to try next.
import ./range { Range }
import ./scale { Grams, Scale, Weight }

// `liked` is a size that someone found right, which is worth trying again. The result is none if
// the range is too narrow or too far out to weigh.
pub fn suggest(range: Range, scale: Scale, liked: Int? = none) -> Grams? {
  claim if result is some(grams) { range.has(scale.size_of(grams)) }

  if liked is some(size) and weight_near(scale.grams_of(size), range, scale) is some(grams) {
    return grams
  }

  weight_near(aim_for(range, scale), range, scale)
}

fn weight_near(aim: F64, range: Range, scale: Scale) -> Grams? {
  claim if result is some(grams) { range.has(scale.size_of(grams)) }

  for step in round_steps(aim) {
    steps = (aim * 100.0 / F64(step)).round().to_int() else continue
    grams = Grams.of(Weight.units(steps * step)) else continue
    if range.has(scale.size_of(grams)) { return grams }
  }

  none
}

// The middle halves what's left, whichever way the tasting goes. With one end open, it steps a
// quarter away from the other.
fn aim_for(range: Range, scale: Scale) -> F64 {
  (low, high) = (scale.grams_of(range.low), scale.grams_of(range.high))
  if not range.has_ceiling() { return low * 1.25 }
  if not range.has_floor() { return high * 0.75 }
  (low + high) / 2.0
}

// The steps to round to, in hundredths of a gram, with the easiest to weigh first.
fn round_steps(grams: F64) -> List<Int> {
  if grams >= 200.0 { [500, 100, 10, 1] } else if grams >= 10.0 { [100, 10, 1] } else { [10, 1] }
}

// A reading that believes a note never repeats that note's mistake, or makes a worse one.
pub proof fn mistakes_are_not_repeated(
  reading: Range,
  scale: Scale,
  liked: Int?,
  tried: Grams,
  next: Grams,
) {
  require suggest(reading, scale, liked) == next
  claim if scale.allowed_by(:too_much, tried).covers(reading) { next < tried }
  claim if scale.allowed_by(:too_little, tried).covers(reading) { next > tried }
}
