// Chooses the weight to try next.
import ./range { Range, unbounded }
import ./scale { Grams, Scale, Weight, heaviest }

// `liked` is a size that someone found right, which is worth trying again while it's in the range.
pub fn suggest(range: Range, scale: Scale, liked: Int? = none) -> Grams? {
  claim (result is not none) == can_be_weighed(range, scale)
  claim if result is some(grams) { range.has(scale.size_of(grams)) }
  claim if result is some(grams) {
    is_about(
      grams,
      if liked is some(size) and range.has(size) { size } else { best_guess(range) },
      scale,
    )
  }

  aim = if liked is some(size) and range.has(size) { size } else { aim_for(range) }
  weight_near(aim, range, scale)
}

// A range may be too narrow for any weight, or too far out.
pub spec fn can_be_weighed(range: Range, scale: Scale) -> Bool {
  any grams: Grams { range.has(scale.size_of(grams)) }
}

// The weight is what the size comes to, give or take rounding: 2.5 g from 200 g up, 0.5 g from 10 g
// up, and 0.05 g below that.
pub spec fn is_about(grams: Grams, size: Int, scale: Scale) -> Bool {
  exact = (scale.weight_reaching(size) else heaviest).units
  slack = if exact >= 20_000 { 250 } else if exact >= 1_000 { 50 } else { 5 }
  exact - slack <= grams.units <= exact + slack
}

// The middle of the range, or else a quarter past its only end.
pub spec fn best_guess(range: Range) -> Int {
  if range.high == unbounded { return min(range.low * 5 / 4, unbounded) }
  if range.low == 0 { (range.high * 3).ceil_div(4) } else { (range.low + range.high) / 2 }
}

fn weight_near(aim: Int, range: Range, scale: Scale) -> Grams? {
  proved require range.has(aim)
  claim (result is not none) == can_be_weighed(range, scale)
  claim if result is some(grams) {
    range.has(scale.size_of(grams)) and is_about(grams, aim, scale)
  }

  exact = scale.weight_reaching(aim) else heaviest
  for step in round_steps(exact) {
    grams = Grams.of(Weight.units((exact.units + step / 2) / step * step)) else continue
    if range.has(scale.size_of(grams)) { return grams }
  }

  // The last step is no rounding at all, so any weight that's in the range is lighter than `exact`.
  prove not range.has(scale.size_of(exact))
  prove every grams: Grams {
    if range.has(scale.size_of(grams)) { grams < exact and scale.size_of(exact) > range.high }
  }

  // The aim may be at the very top of the range, and then the weight that reaches it is over.
  lighter = try Grams.of(exact - 0.01)
  if range.has(scale.size_of(lighter)) { lighter } else { none }
}

// The middle halves what's left, whichever way the tasting goes. With one end open, it steps a
// quarter away from the other.
fn aim_for(range: Range) -> Int {
  if not range.has_ceiling() { return min(range.low + range.low / 4, unbounded) }
  if not range.has_floor() { return range.high - range.high / 4 }
  range.low + (range.high - range.low) / 2
}

// The steps to round to, in hundredths of a gram, with the easiest to weigh first.
fn round_steps(grams: Grams) -> List<Int> {
  if grams >= 200.0 { [500, 100, 10, 1] } else if grams >= 10.0 { [100, 10, 1] } else { [10, 1] }
}

// Every suggestion is inside its range. So if that believes a note, the suggestion never repeats
// the note's mistake, or makes a worse one.
pub proof fn mistakes_are_not_repeated(range: Range, scale: Scale, tried: Grams, next: Grams) {
  require range.has(scale.size_of(next))
  claim if scale.allowed_by(:too_much, tried).covers(range) { next < tried }
  claim if scale.allowed_by(:too_little, tried).covers(range) { next > tried }
}
