import ./fixtures { herb_line, march, sauce_line, small_box, stew }
import ./scale { Grams }

test "an attempt that's opened and saved again is just as it was" (
  batch: Batch,
  grams: Grams,
  said: List<Tasting>,
  remark: Text,
) {
  // The form doesn't save a tasting without a name.
  tastings = said.map(tasting => Tasting { ..tasting, taster: "Dì {tasting.taster}" })
  trials = [Trial { line: sauce_line, grams, tastings }, Trial { line: herb_line, grams: 0.01 }]
  attempt = Attempt { recipe: stew, date: march(9), batch, trials, remark }
  expect AttemptDraft(attempt, small_box().recipes[stew]).finish() == attempt
}

test "an attempt needs its day" {
  var draft = AttemptDraft(
    Attempt { recipe: stew, date: march(9), remark: "Ngon" },
    small_box().recipes[stew],
  )
  draft.date = none
  expect draft.finish() fails Problem { message: "Say which day you cooked it." }
}
