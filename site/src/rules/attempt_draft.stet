// An attempt while it's being typed, when parts of it may still be missing.
import time { Date }
import ./entries { Attempt, Line, Recipe, RecipeId, Tasting, Trial }
import ./figures { grams_hint, number_text, parse_grams }
import ./problem { Problem }
import ./scale { Batch }

pub data TrialDraft { line: Line, grams: Text = "", tastings: List<Tasting> = [] }

pub data AttemptDraft {
  recipe: RecipeId,
  date: Date?,
  batch: Batch,
  trials: List<TrialDraft>,
  remark: Text,
}

// There's a row for each line that has a measure, and for any other that this attempt weighed.
pub fn AttemptDraft.new(attempt: Attempt, recipe: Recipe) -> AttemptDraft {
  var trials = List<TrialDraft>()
  for line in recipe.lines {
    if attempt.trials.first_where(it => it.line == line.id) is some(trial) {
      trials.push(TrialDraft { line, grams: number_text(trial.grams), tastings: trial.tastings })
    } else if line.amount is not none {
      trials.push(TrialDraft { line })
    }
  }

  AttemptDraft {
    recipe: attempt.recipe,
    date: attempt.date,
    batch: attempt.batch,
    trials,
    remark: attempt.remark,
  }
}

// Brings the rows up to date with a recipe that another tab has changed.
pub fn AttemptDraft.follow(edit self, recipe: Recipe) {
  var rows = List<TrialDraft>()
  for line in recipe.lines {
    row = @trials.first_where(it => it.line.id == line.id) else TrialDraft { line }
    if line.amount is not none or row.has_typing() { rows.push(TrialDraft { ..row, line }) }
  }

  // A row whose line has gone stays while anything is typed in it.
  @trials = rows + @trials.filter(row => row.has_typing() and not recipe.has_line(row.line.id))
}

fn TrialDraft.has_typing(self) -> Bool { not @grams.is_blank() or not @tastings.is_empty() }

pub fn AttemptDraft.finish(self) -> Attempt {
  claim if succeeds {
    result.recipe == @recipe
      and @date == result.date
      and result.batch == @batch
      and result.remark == @remark
  }

  // Each row that has anything in it is saved, with its weight and all that was said about it.
  claim if succeeds {
    every row in @trials {
      (row.grams.is_blank() and row.tastings.is_empty())
        or any trial in result.trials { is_saved_as(row, trial) }
    }
  }

  claim if succeeds {
    every trial in result.trials {
      any row in @trials { is_saved_as(row, trial) }
    }
  }

  date = @date else fail Problem { message: "Say which day you cooked it." }
  var trials = List<Trial>()
  for draft in @trials {
    if draft.finish() is some(trial) { trials.push(trial) }
  }

  if trials.is_empty() and @remark.is_blank() {
    fail Problem { message: "Enter at least one weight, or a few words on how it went." }
  }

  Attempt { recipe: @recipe, date, batch: @batch, trials, remark: @remark }
}

spec fn is_saved_as(row: TrialDraft, trial: Trial) -> Bool {
  trial.line == row.line.id
    and parse_grams(row.grams) == trial.grams
    and trial.tastings == row.tastings
}

// A row that was left empty isn't part of the attempt.
fn TrialDraft.finish(self) -> Trial? {
  claim if succeeds {
    if result is some(trial) {
      is_saved_as(self, trial)
    } else {
      @grams.is_blank() and @tastings.is_empty()
    }
  }

  if not @has_typing() { return none }
  grams = parse_grams(@grams)
    else fail Problem { message: "Enter a weight for “{@line.words}”, {grams_hint}." }
  if @tastings.any(tasting => tasting.taster.is_blank()) {
    fail Problem { message: "Say who tasted “{@line.words}”." }
  }

  Trial { line: @line.id, grams, tastings: @tastings }
}
