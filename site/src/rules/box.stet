// The recipe box holds only what was entered. No range is ever stored, so there's nothing for a
// removed attempt to leave behind.
import json { Json }
import ./entries {
  Amount, Attempt, AttemptId, Ingredient, IngredientId, LineId, Measure, MeasureId, Recipe,
  RecipeId, Source, Weighing, WeighingId,
}
import ./names { is_same_name }

pub type RecipeBox {
  pub readonly measures: Map<MeasureId, Measure>,
  pub readonly ingredients: Map<IngredientId, Ingredient>,
  pub readonly recipes: Map<RecipeId, Recipe>,
  pub readonly attempts: Map<AttemptId, Attempt>,
  pub readonly weighings: Map<WeighingId, Weighing>,
  pub readonly is_example: Bool,
  last_id: Int,
  // It goes up whenever the whole box is replaced. An id means nothing in another edition.
  pub readonly edition: Int = 0,
}
  // Nothing in the box refers to something that isn't there.
  // allow(slow-guard): the inner loops are over one recipe's lines, which are few.
  claim every _, recipe in @recipes { is_stocked(recipe, @measures, @ingredients) }
  claim every _, weighing in @weighings { is_known(weighing.amount, @measures, @ingredients) }
  claim every _, attempt in @attempts {
    @recipes.get(attempt.recipe) is some(recipe) and attempt.fits(recipe)
  }

pub RecipeBox is Json

// The change refers to something that has gone, removes something that's still needed, or was meant
// for a box that has since been replaced.
pub type Refusal = missing | in_use | replaced

fn is_known(
  amount: Amount,
  measures: Map<MeasureId, Measure>,
  ingredients: Map<IngredientId, Ingredient>,
) -> Bool {
  measures.has(amount.measure) and ingredients.has(amount.ingredient)
}

fn is_stocked(
  recipe: Recipe,
  measures: Map<MeasureId, Measure>,
  ingredients: Map<IngredientId, Ingredient>,
) -> Bool {
  recipe.lines.all(line => is_known(line.amount else return true, measures, ingredients))
}

pub fn RecipeBox.new(is_example: Bool = false) -> RecipeBox {
  RecipeBox {
    measures: Map(),
    ingredients: Map(),
    recipes: Map(),
    attempts: Map(),
    weighings: Map(),
    is_example,
    last_id: 0,
  }
}

pub fn RecipeBox.replace_with(edit self, other: RecipeBox) {
  claim identical(self, RecipeBox { ..other, edition: @edition }) and @edition > old @edition

  self = RecipeBox { ..other, edition: @edition + 1 }
}

// An id is never given out twice, so that Undo can put an entry back under its old one.
pub fn RecipeBox.new_id(edit self) -> Int {
  // A new entry never takes another's place, even in a backup that was edited by hand.
  claim not @has_entry(result) and result > old @last_id
  claim identical(self, RecipeBox { ..old self, last_id: result })

  var id = @last_id + 1
  while @has_entry(id) { id += 1 }
  @last_id = id
  id
}

fn RecipeBox.has_entry(self, id: Int) -> Bool {
  @measures.has(MeasureId(id))
    or @ingredients.has(IngredientId(id))
    or @recipes.has(RecipeId(id))
    or @attempts.has(AttemptId(id))
    or @weighings.has(WeighingId(id))
}

pub fn RecipeBox.put_measure(edit self, id: MeasureId, measure: Measure) {
  claim @measures.get(id) == measure
  claim identical(self, RecipeBox { ..old self, measures: @measures })
  claim every other: MeasureId {
    other == id or @measures.get(other) == (old @measures).get(other)
  }

  @measures[id] = measure
}

pub fn RecipeBox.put_ingredient(edit self, id: IngredientId, ingredient: Ingredient) {
  claim @ingredients.get(id) == ingredient
  claim identical(self, RecipeBox { ..old self, ingredients: @ingredients })
  claim every other: IngredientId {
    other == id or @ingredients.get(other) == (old @ingredients).get(other)
  }

  @ingredients[id] = ingredient
}

// A line that an attempt has weighed can be corrected, but can't be dropped.
pub fn RecipeBox.put_recipe(edit self, id: RecipeId, recipe: Recipe) {
  claim if succeeds { @recipes.get(id) == recipe } else { identical(self, old self) }
  claim identical(self, RecipeBox { ..old self, recipes: @recipes })
  claim every other: RecipeId {
    other == id or @recipes.get(other) == (old @recipes).get(other)
  }

  if not is_stocked(recipe, @measures, @ingredients) { fail Refusal.missing }
  if @attempts.any((_, attempt) => attempt.recipe == id and not attempt.fits(recipe)) {
    fail Refusal.in_use
  }

  @recipes[id] = recipe
}

pub fn RecipeBox.put_attempt(edit self, id: AttemptId, attempt: Attempt) {
  claim if succeeds { @attempts.get(id) == attempt } else { identical(self, old self) }
  claim succeeds
    == (@recipes.get(attempt.recipe) is some(cooked) and every trial in attempt.trials {
      any line in cooked.lines { line.id == trial.line }
    })

  // Entering or correcting an attempt leaves no mark anywhere else in the box.
  claim identical(self, RecipeBox { ..old self, attempts: @attempts })
  claim every other: AttemptId {
    other == id or @attempts.get(other) == (old @attempts).get(other)
  }

  recipe = @recipes.get(attempt.recipe) else fail Refusal.missing
  if not attempt.fits(recipe) { fail Refusal.missing }
  @attempts[id] = attempt
}

pub fn RecipeBox.put_weighing(edit self, id: WeighingId, weighing: Weighing) {
  claim if succeeds { @weighings.get(id) == weighing } else { identical(self, old self) }
  claim succeeds
    == (@measures.has(weighing.amount.measure) and @ingredients.has(weighing.amount.ingredient))
  claim identical(self, RecipeBox { ..old self, weighings: @weighings })
  claim every other: WeighingId {
    other == id or @weighings.get(other) == (old @weighings).get(other)
  }

  if not is_known(weighing.amount, @measures, @ingredients) { fail Refusal.missing }
  @weighings[id] = weighing
}

pub fn RecipeBox.remove_attempt(edit self, id: AttemptId) {
  claim not @attempts.has(id)
  claim identical(self, RecipeBox { ..old self, attempts: @attempts })
  claim every other: AttemptId {
    other == id or @attempts.get(other) == (old @attempts).get(other)
  }

  @attempts.retain((other, _) => other != id)
}

pub fn RecipeBox.remove_weighing(edit self, id: WeighingId) {
  claim not @weighings.has(id)
  claim identical(self, RecipeBox { ..old self, weighings: @weighings })
  claim every other: WeighingId {
    other == id or @weighings.get(other) == (old @weighings).get(other)
  }

  @weighings.retain((other, _) => other != id)
}

// These two are for Undo, which puts an entry back only into the edition that it was removed from.
pub fn RecipeBox.restore_attempt(edit self, edition: Int, id: AttemptId, attempt: Attempt) {
  claim if succeeds { @attempts.get(id) == attempt and edition == @edition }
  claim every other, kept in old @attempts { @attempts.get(other) == kept }

  if edition != @edition or @attempts.has(id) { fail Refusal.replaced }
  @put_attempt(id, attempt)
}

pub fn RecipeBox.restore_weighing(edit self, edition: Int, id: WeighingId, weighing: Weighing) {
  claim if succeeds { @weighings.get(id) == weighing and edition == @edition }
  claim every other, kept in old @weighings { @weighings.get(other) == kept }

  if edition != @edition or @weighings.has(id) { fail Refusal.replaced }
  @put_weighing(id, weighing)
}

// The recipe's attempts go with it.
pub fn RecipeBox.remove_recipe(edit self, id: RecipeId) {
  claim not @recipes.has(id)
  claim identical(self, RecipeBox { ..old self, recipes: @recipes, attempts: @attempts })
  claim every other, recipe in old @recipes { other == id or @recipes.get(other) == recipe }
  claim every other, attempt in old @attempts {
    attempt.recipe == id or @attempts.get(other) == attempt
  }

  @attempts.retain((_, attempt) => attempt.recipe != id)
  @recipes.retain((other, _) => other != id)
}

pub fn RecipeBox.remove_measure(edit self, id: MeasureId) {
  claim fails == (old self).has_amount(amount => amount.measure == id)
  claim if succeeds { not @measures.has(id) } else { identical(self, old self) }
  claim identical(self, RecipeBox { ..old self, measures: @measures })
  claim every other: MeasureId {
    other == id or @measures.get(other) == (old @measures).get(other)
  }

  if @has_amount(amount => amount.measure == id) { fail Refusal.in_use }
  @measures.retain((other, _) => other != id)
}

pub fn RecipeBox.remove_ingredient(edit self, id: IngredientId) {
  claim fails == (old self).has_amount(amount => amount.ingredient == id)
  claim if succeeds { not @ingredients.has(id) } else { identical(self, old self) }
  claim identical(self, RecipeBox { ..old self, ingredients: @ingredients })
  claim every other: IngredientId {
    other == id or @ingredients.get(other) == (old @ingredients).get(other)
  }

  if @has_amount(amount => amount.ingredient == id) { fail Refusal.in_use }
  @ingredients.retain((other, _) => other != id)
}

// Whether any recipe or weighing has such an amount.
pub fn RecipeBox.has_amount(self, is_wanted: fn(Amount) -> Bool) -> Bool {
  @weighings.any((_, weighing) => is_wanted(weighing.amount))
    or @recipes.any(
      (_, recipe) => recipe.lines.any(line => line.amount is some(amount) and is_wanted(amount))
    )
}

pub fn RecipeBox.times_weighed(self, line: LineId) -> Int {
  @attempts.count((_, attempt) => attempt.trials.any(trial => trial.line == line))
}

// A note that's set aside stays in the box, but no longer counts toward a range.
pub fn RecipeBox.set_aside(edit self, source: Source, is_set_aside: Bool) {
  claim if fails { identical(self, old self) }
  claim if succeeds and source is :weighing(id) {
    identical(self, RecipeBox { ..old self, weighings: @weighings })
      and every other, was in old @weighings {
        @weighings.get(other) == if other == id { Weighing { ..was, is_set_aside } } else { was }
      }
  }

  claim if succeeds and source is :tasting(id, line, position) {
    identical(self, RecipeBox { ..old self, attempts: @attempts })
      and every other, was in old @attempts {
        @attempts.get(other)
          == if other == id { with_mark(was, line, position, is_set_aside) } else { was }
      }
  }

  match source {
    :weighing(id) => {
      weighing = @weighings.get(id) else fail Refusal.missing
      @put_weighing(id, Weighing { ..weighing, is_set_aside })
    }
    :tasting(id, line, position) => {
      var attempt = copy (@attempts.get(id) else fail Refusal.missing)
      edit trial = attempt.trials.first_where(it => it.line == line) else fail Refusal.missing
      edit tasting = trial.tastings.get(position) else fail Refusal.missing
      tasting.is_set_aside = is_set_aside
      spec marked = with_mark(@attempts[id], line, position, is_set_aside)
      prove every i in 0..attempt.trials.size {
        attempt.trials[i].tastings == marked.trials[i].tastings
      }

      prove attempt == marked
      @put_attempt(id, attempt)
    }
  }
}

// The attempt with one tasting marked as set aside or not, and all else as it was.
spec fn with_mark(attempt: Attempt, line: LineId, position: Size, is_set_aside: Bool) -> Attempt {
  at = attempt.trials.find_where(trial => trial.line == line) else return attempt
  var marked = attempt
  if position < marked.trials[at].tastings.size {
    marked.trials[at].tastings[position].is_set_aside = is_set_aside
  }

  marked
}

pub fn RecipeBox.measure_named(self, typed: Str) -> MeasureId? {
  @measures.keys().first_where(id => is_same_name(@measures[id].name, typed))
    else @measures.keys().first_where(id => is_same_name(@measures[id].english, typed))
}

pub fn RecipeBox.ingredient_named(self, typed: Str) -> IngredientId? {
  @ingredients.keys().first_where(id => is_same_name(@ingredients[id].name, typed))
    else @ingredients.keys().first_where(id => is_same_name(@ingredients[id].english, typed))
}

// A recipe's attempts, with the oldest first.
pub fn RecipeBox.attempts_at(self, recipe: RecipeId) -> List<AttemptId> {
  ids = @attempts.keys().filter(id => @attempts[id].recipe == recipe)
  ids.sorted_by(id => (@attempts[id].date.day_number(), Int(id)))
}

// Each way that a taster's name has been typed, so "Ba" and "BA" are both here. `diners.people` has
// each person once.
pub fn RecipeBox.taster_spellings(self) -> List<Text> {
  var names = List<Text>()
  for _, attempt in @attempts {
    for tasting in attempt.trials.flat_map(trial => trial.tastings) {
      if not names.has(tasting.taster) { names.push(tasting.taster) }
    }
  }

  names
}
