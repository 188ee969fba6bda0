import ./rules/findings { findings_in }

test "the example's only disagreement is over the tamarind" {
  box = example_box()
  disputed = findings_in(box).values().filter(finding => finding.is_disputed())
  expect disputed.map(finding => finding.subject.ingredient) == [box.ingredient_named("Tamarind")]
}
