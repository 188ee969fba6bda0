// Gathers the tastings and weighings in a box as notes, each with the range that it allows.
import time { Date }
import ./box { RecipeBox }
import ./entries {
  Amount, Attempt, AttemptId, IngredientId, MeasureId, Recipe, RecipeId, Source, Trial, Weighing,
  WeighingId,
}
import ./range { Range }
import ./scale { Batch, Grams, Scale, Verdict, water }
import ./written { has_tastings, is_tasting, is_weighing, is_written_in }

// What a range is kept for. Ingredients with a density share the measure's own range, which has no
// ingredient here. Each of the others has a range to itself, in grams.
pub data Subject { measure: MeasureId, ingredient: IngredientId? = none }

pub data Opinion { taster: Text, verdict: Verdict, recipe: RecipeId }

// `size` is what was tried, as the size of one whole measure. A weighing's note has no opinion.
pub data Note {
  key source: Source,
  subject: Subject,
  size: Int,
  allows: Range,
  date: Date,
  amount: Amount,
  batch: Batch,
  grams: Grams,
  opinion: Opinion?,
  remark: Text,
  is_set_aside: Bool,
}
  where match opinion?.verdict {
    some(:too_little) => allows.low > size
    some(:too_much) => allows.high < size
    else => allows.has(size)
  }

pub fn Note.says(self, verdict: Verdict) -> Bool { @opinion?.verdict == verdict }

pub fn subject_of(box: RecipeBox, amount: Amount) -> Subject {
  if box.ingredients[amount.ingredient].density is none {
    Subject { measure: amount.measure, ingredient: amount.ingredient }
  } else {
    Subject { measure: amount.measure }
  }
}

pub fn depends_on(box: RecipeBox, recipe: Recipe, subject: Subject) -> Bool {
  recipe.amounts().any(amount => subject_of(box, amount) == subject)
}

// Without a density, a gram counts as a milliliter, which leaves the range in grams.
pub fn scale_of(box: RecipeBox, amount: Amount, batch: Batch = :full) -> Scale {
  Scale {
    portion: amount.portion,
    batch,
    density: box.ingredients[amount.ingredient].density else water,
  }
}

// Every note in the box, with the oldest first.
pub fn all_notes(box: RecipeBox) -> List<Note> {
  // None is lost.
  claim every id, weighing in box.weighings {
    any note in result { is_weighing(note, box, id, weighing) }
  }

  claim every id, attempt in box.attempts {
    every trial in attempt.trials { has_tastings(result, box, id, attempt, trial) }
  }

  // None is made up.
  claim every note in result { is_written_in(note, box) }

  claim every note: Note {
    if is_written_in(note, box) { result.has(note) }
  }

  var notes = List<Note>()
  for id, weighing in box.weighings { notes.push(weighing_note(box, id, weighing)) }
  for id, attempt in box.attempts {
    for trial in attempt.trials { notes.append(tasting_notes(box, id, attempt, trial)) }
  }

  notes.sort_by(note => (note.date.day_number(), note.source.number()))
  notes
}

fn weighing_note(box: RecipeBox, id: WeighingId, weighing: Weighing) -> Note {
  claim is_weighing(result, box, id, weighing)

  leeway = box.measures[weighing.amount.measure].shape.leeway
  scale = scale_of(box, weighing.amount)
  Note {
    source: :weighing(id),
    subject: subject_of(box, weighing.amount),
    size: scale.size_of(weighing.grams),
    allows: scale.around(weighing.grams, leeway),
    date: weighing.date,
    amount: weighing.amount,
    batch: :full,
    grams: weighing.grams,
    opinion: none,
    remark: weighing.remark,
    is_set_aside: weighing.is_set_aside,
  }
}

// A tasting is about a line of the recipe. So if the line is corrected, say from a half to a third,
// its notes follow it.
fn tasting_notes(box: RecipeBox, id: AttemptId, attempt: Attempt, trial: Trial) -> List<Note> {
  claim has_tastings(result, box, id, attempt, trial)
  claim every position, note in result { is_tasting(note, box, id, attempt, trial, position) }

  amount = box.recipes[attempt.recipe].line(trial.line)?.amount else return []
  scale = scale_of(box, amount, attempt.batch)
  var notes = List<Note>()
  for position, tasting in trial.tastings {
    notes.push(Note {
      source: :tasting(id, trial.line, position),
      subject: subject_of(box, amount),
      size: scale.size_of(trial.grams),
      allows: scale.allowed_by(tasting.verdict, trial.grams),
      date: attempt.date,
      amount,
      batch: attempt.batch,
      grams: trial.grams,
      opinion: Opinion { taster: tasting.taster, verdict: tasting.verdict, recipe: attempt.recipe },
      remark: tasting.remark,
      is_set_aside: tasting.is_set_aside,
    })
  }

  notes
}

// The ranges that a measure needs, whether or not there are notes on them yet. Its own is first.
pub fn subjects_of(box: RecipeBox, measure: MeasureId) -> List<Subject> {
  amounts =
    box.recipes.values().flat_map(it => it.amounts()) + box.weighings.values().map(it => it.amount)
  var subjects = List<Subject>()
  for amount in amounts {
    subject = subject_of(box, amount)
    if amount.measure == measure and not subjects.has(subject) { subjects.push(subject) }
  }

  subjects.sorted_by(subject => subject.ingredient is not none)
}
