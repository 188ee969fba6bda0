// Chooses the weight to try next.
import ./range { Range }
import ./scale { Grams, Scale, Weight }

// The middle halves what's left, whichever way the tasting goes. With one end open, it steps a
// quarter away from the other. It's none if the range is too narrow or too far out to weigh.
pub fn suggest(range: Range, scale: Scale) -> Grams? {
  claim if result is some(grams) { range.has(scale.size_of(grams)) }

  aim = aim_for(range, scale)
  for step in round_steps(aim) {
    steps = (aim * 100.0 / F64(step)).round().to_int() else continue
    grams = Grams.of(Weight.units(steps * step)) else continue
    if range.has(scale.size_of(grams)) { return grams }
  }

  none
}

fn aim_for(range: Range, scale: Scale) -> F64 {
  (low, high) = (scale.grams_of(range.low), scale.grams_of(range.high))
  if not range.has_ceiling() { return low * 1.25 }
  if not range.has_floor() { return high * 0.75 }
  (low + high) / 2.0
}

// The steps to round to, in hundredths of a gram, with the easiest to weigh first.
fn round_steps(grams: F64) -> List<Int> {
  if grams >= 200.0 { [500, 100, 10, 1] } else if grams >= 10.0 { [100, 10, 1] } else { [10, 1] }
}

// A reading that believes a note never repeats that note's mistake, or makes a worse one.
pub proof fn mistakes_are_not_repeated(reading: Range, scale: Scale, tried: Grams, next: Grams) {
  require suggest(reading, scale) == next
  claim if scale.allowed_by(:too_much, tried).covers(reading) { next < tried }
  claim if scale.allowed_by(:too_little, tried).covers(reading) { next > tried }
}
