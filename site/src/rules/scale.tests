const half_of_fish_sauce = Scale { portion: 60, density: 120 }

test "120 g of fish sauce in half a bowl is a bowl of 200 ml" {
  expect half_of_fish_sauce.size_of(120.0) == 200_000_000
  expect half_of_fish_sauce.grams_of(200_000_000) == 120.0
  expect half_of_fish_sauce.allowed_by(:right, 120.0)
    == Range { low: 180_000_000, high: 220_000_000 }
}

test "a double batch needs twice the weight to say the same thing" {
  expect Scale { ..half_of_fish_sauce, batch: :double }.size_of(240.0) == 200_000_000
}

test "too much and too little of the same strength conflict, whatever the portion" {
  too_much = Scale { portion: 40, density: 85 }.allowed_by(:too_much, 100.0)
  expect too_much.conflicts_with(Scale { portion: 80, density: 85 }.allowed_by(:too_little, 200.0))
  expect not too_much.conflicts_with(
    Scale { portion: 80, density: 85 }.allowed_by(:too_little, 199.99)
  )
}

test "any weight at any scale gives a range, and converts back" (
  scale: Scale,
  verdict: Verdict,
  grams: Grams,
) {
  expect scale.allowed_by(verdict, grams).has_ceiling() == (verdict != :too_little)
  expect (scale.grams_of(scale.size_of(grams)) * 100.0).round() == F64(grams.units)
}

test "the extreme weights and scales fit" {
  largest = Scale { portion: 100 * whole, batch: :triple, density: 300 }
  smallest = Scale { portion: 1, batch: :quarter, density: 1 }
  expect largest.allowed_by(:right, 0.01).has_floor()
  expect smallest.around(50_000.0, 25).has_ceiling()
}
