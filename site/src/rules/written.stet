// What it means for a note to be written in the box, for the claims that none is lost or made up.
// It calls nothing in notes.stet, so that a slip there can't change this as well.
import ./box { RecipeBox }
import ./entries { Amount, Attempt, AttemptId, Trial, Weighing, WeighingId }
import ./notes { Note, Opinion }
import ./scale { Batch, Grams, Scale }

pub spec fn is_written_in(note: Note, box: RecipeBox) -> Bool {
  match note.source {
    :weighing(id) =>
      box.weighings.get(id) is some(weighing) and is_weighing(note, box, id, weighing)
    :tasting(id, _, position) => box.attempts.get(id) is some(attempt)
      and any trial in attempt.trials { is_tasting(note, box, id, attempt, trial, position) }
  }
}

pub spec fn is_weighing(note: Note, box: RecipeBox, id: WeighingId, weighing: Weighing) -> Bool {
  measure = box.measures.get(weighing.amount.measure) else return false
  is_by_hand = measure.shape is :handful | :pinch | :piece
  note.source == :weighing(id)
    and is_filed_as(note, box, weighing.amount, :full, weighing.grams)
    and note.allows.low
      == scale_for(note, box).size_of(weighing.grams, if is_by_hand { 85 } else { 95 })
    and note.allows.high
      == scale_for(note, box).size_of(weighing.grams, if is_by_hand { 115 } else { 105 })
    and note.opinion is none
    and (note.date, note.remark, note.is_set_aside)
      == (weighing.date, weighing.remark, weighing.is_set_aside)
}

// A line that has no measure has nothing for a tasting to narrow.
pub spec fn has_tastings(
  notes: [Note],
  box: RecipeBox,
  id: AttemptId,
  attempt: Attempt,
  trial: Trial,
) -> Bool {
  amount_tried(box, attempt, trial) is none or every position in 0..trial.tastings.size {
    any note in notes { is_tasting(note, box, id, attempt, trial, position) }
  }
}

pub spec fn is_tasting(
  note: Note,
  box: RecipeBox,
  id: AttemptId,
  attempt: Attempt,
  trial: Trial,
  position: Size,
) -> Bool {
  amount = amount_tried(box, attempt, trial) else return false
  tasting = trial.tastings.get(position) else return false
  note.source == :tasting(id, trial.line, position)
    and is_filed_as(note, box, amount, attempt.batch, trial.grams)
    and note.allows == scale_for(note, box).allowed_by(tasting.verdict, trial.grams)
    and note.opinion
      == Opinion { taster: tasting.taster, verdict: tasting.verdict, recipe: attempt.recipe }
    and (note.date, note.remark, note.is_set_aside)
      == (attempt.date, tasting.remark, tasting.is_set_aside)
}

pub spec fn amount_tried(box: RecipeBox, attempt: Attempt, trial: Trial) -> Amount? {
  recipe = try box.recipes.get(attempt.recipe)
  (try recipe.lines.first_where(line => line.id == trial.line)).amount
}

// A note goes under its measure, and under its ingredient too unless that has a density.
spec fn is_filed_as(
  note: Note,
  box: RecipeBox,
  amount: Amount,
  batch: Batch,
  grams: Grams,
) -> Bool {
  ingredient = box.ingredients.get(amount.ingredient) else return false
  (note.amount, note.batch, note.grams) == (amount, batch, grams)
    and note.subject.measure == amount.measure
    and note.subject.ingredient
      == (if ingredient.density is none { some(amount.ingredient) } else { none })
    and note.size == scale_for(note, box).size_of(grams)
}

spec fn scale_for(note: Note, box: RecipeBox) -> Scale {
  density = box.ingredients.get(note.amount.ingredient)?.density else 100
  Scale { portion: note.amount.portion, batch: note.batch, density }
}
