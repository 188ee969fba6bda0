// Turns "this many grams, in this dish, was too much" into what it says about one whole measure.
// A measure's size is counted in millionths of a milliliter, so that notes can be compared exactly.
import ./portion { Portion, whole }
import ./range { Range, unbounded }

pub const size_per_unit = 1_000_000

pub type Weight = Decimal(2)
pub type Grams = Weight where 0.01 <= it <= 50_000.00, "Enter from 0.01 to 50,000 grams."
pub const heaviest: Grams = 50_000.00

// The grams in 100 ml.
pub type Density = Int where 1 <= it <= 300, "Enter from 1 to 300 grams."
pub const water: Density = 100

// How much of a recipe is cooked.
pub table Batch | quarters: Int | label: Str {
  quarter       | 1             | "¼ ×"
  half          | 2             | "½ ×"
  full          | 4             | "1 ×"
  double        | 8             | "2 ×"
  triple        | 12            | "3 ×"
}

pub table Verdict | label: Str {
  too_little      | "too little"
  right           | "just right"
  too_much        | "too much"
}

// A taste that's right is taken to be within this many percent of her amount.
pub const taste_leeway = 10

pub type Leeway = Int where 0 <= it <= 25

// What lies between one whole measure and the grams in a pot.
pub data Scale { portion: Portion = whole, batch: Batch = :full, density: Density = water }

const size_per_centigram = size_per_unit * whole * 4

// The size that the measure has if `percent` of this weight is just what the pot needs.
pub fn Scale.size_of(self, grams: Grams, percent: u8 = 100) -> Int {
  // Filled to that size, the measure puts that weight in the pot, to a millionth of a milliliter.
  // Both sides are multiplied out: by 120ths, quarters, 100 ml and millionths.
  spec in_pot = @portion * @batch.quarters * @density
  spec wanted = grams.units * Int(percent) * 120 * 4 * 100 * 1_000_000 / (100 * 100)
  claim result * in_pot <= wanted < (result + 1) * in_pot

  grams.units * Int(percent) * (size_per_centigram / 100) / @divisor()
}

// The lightest weight that comes to at least this size, or none if even the heaviest falls short.
pub fn Scale.weight_reaching(self, size: Int) -> Grams? {
  claim every grams: Grams {
    (@size_of(grams) >= size) == (result is some(least) and grams >= least)
  }

  if size > @size_of(heaviest) { return none }
  if size <= 0 { return 0.01 }
  Weight.units((size * @divisor()).ceil_div(size_per_centigram))
}

// This is approximate, so it's for showing, and never for comparing notes.
pub fn Scale.grams_of(self, size: Int) -> F64 {
  F64(size) * F64(@divisor()) / F64(size_per_centigram * 100)
}

fn Scale.divisor(self) -> Int { @portion * @batch.quarters * @density }

pub fn Scale.around(self, grams: Grams, leeway: Leeway) -> Range {
  claim result.has(@size_of(grams))

  Range { low: @size_of(grams, u8(100 - leeway)), high: @size_of(grams, u8(100 + leeway)) }
}

// The sizes that a verdict on this weight allows.
pub fn Scale.allowed_by(self, verdict: Verdict, grams: Grams) -> Range {
  claim result.has(@size_of(grams)) == (verdict == :right)
  claim if verdict == :too_much { result.low == 0 and result.high == @size_of(grams) - 1 }
  claim if verdict == :too_little {
    result.low == @size_of(grams) + 1 and result.high == unbounded
  }

  claim if verdict == :right {
    result.low == @size_of(grams, 90) and result.high == @size_of(grams, 110)
  }

  match verdict {
    :too_little => Range { low: @size_of(grams) + 1, high: unbounded }
    :right => @around(grams, taste_leeway)
    :too_much => Range { low: 0, high: @size_of(grams) - 1 }
  }
}
