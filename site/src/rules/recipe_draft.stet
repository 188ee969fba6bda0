// A recipe while it's being typed. Its measures and ingredients are still only names.
//
// There are two records of which parts she has changed, and they do different jobs.
// - A part is *corrected* if it differs from the guess, or did when the words were changed. That
//   stops it from following her words, so it's kept in the draft.
// - A part is *edited* as soon as she changes its field. That only decides which reminder she gets,
//   so the form keeps it, where it doesn't count as typing to save.
// So if she changes How many from 1 to 2 and back before rewording, it's edited but not corrected.
import ./box { RecipeBox }
import ./entries { Amount, Line, LineId, Recipe, RecipeId }
import ./names { Name, is_same_name, words_of }
import ./pantry { ingredient_for, ingredient_names, measure_for, measure_names }
import ./phrase { Guess, Part, Parts, guess }
import ./portion
import ./problem { Problem }
import ./renames { Renames }

// `number` tells the form's rows apart, since a new line has no id until it's saved.
pub data LineDraft {
  key number: Int,
  id: LineId? = none,
  saved_words: Text = "",
  words: Text = "",
  parts: Parts = Parts {},
  last_guess: Guess = Guess {},
  corrected_earlier: Set<Part> = Set(),
}

pub data RecipeDraft {
  name: Text = "",
  english: Text = "",
  lines: List<LineDraft> = [LineDraft { number: 0 }],
  method: Text = "",
}

pub fn RecipeDraft.from(box: RecipeBox, recipe: Recipe) -> RecipeDraft {
  var lines = List<LineDraft>()
  for number, line in recipe.lines {
    parts = if line.amount is some(amount) { parts_of(box, amount) } else { Parts {} }
    lines.push(LineDraft { number, id: line.id, saved_words: line.words, words: line.words, parts })
  }

  RecipeDraft { name: recipe.name, english: recipe.english, lines, method: recipe.method }
}

fn parts_of(box: RecipeBox, amount: Amount) -> Parts {
  Parts {
    portion: portion.text(amount.portion),
    measure: box.measures[amount.measure].name,
    ingredient: box.ingredients[amount.ingredient].name,
  }
}

pub fn RecipeDraft.follow(edit self, renames: Renames) {
  for edit line in @lines {
    line.parts = renamed(line.parts, renames)

    // Otherwise a part that had followed the guess would now seem to have been corrected.
    line.last_guess.parts = renamed(line.last_guess.parts, renames)
  }
}

fn renamed(parts: Parts, renames: Renames) -> Parts {
  Parts {
    portion: parts.portion,
    measure: renames.measure(parts.measure),
    ingredient: renames.ingredient(parts.ingredient),
  }
}

// For saving a recipe that has been removed meanwhile, whose lines need new ids as well.
pub fn RecipeDraft.as_new(self) -> RecipeDraft {
  RecipeDraft { ..self, lines: @lines.map(line => LineDraft { ..line, id: none }) }
}

pub fn RecipeDraft.add_line(edit self) -> Int {
  number = (@lines.map(line => line.number).max() else 0) + 1
  @lines.push(LineDraft { number })
  number
}

// A part that was corrected at an earlier rewording stays so, even if the guess agrees with it now.
fn LineDraft.is_corrected(self, part: Part) -> Bool {
  claim result or @parts.get(part) == @last_guess.parts.get(part)

  @corrected_earlier.has(part) or @parts.get(part) != @last_guess.parts.get(part)
}

// A new line's parts follow its words until they're corrected. A saved line's stay as they
// are, so that mending a spelling can't move its notes to another measure.
pub fn LineDraft.reword(edit self, box: RecipeBox, words: Str) {
  claim @words == words
  claim if @id is not none { @parts == old @parts }
  claim @id == old @id and @saved_words == old @saved_words

  // What's corrected stays as it is, and stays corrected.
  claim every part: Part { @is_corrected(part) == (old self).is_corrected(part) }
  claim every part: Part {
    if @is_corrected(part) { @parts.get(part) == (old @parts).get(part) }
  }

  if @id is none {
    @corrected_earlier = Set.of(Part.all.filter(part => @is_corrected(part)))
    @last_guess = guess(box, words)
    for part in Part.all {
      if not @corrected_earlier.has(part) { @parts.set(part, @last_guess.parts.get(part)) }
    }
  }

  @words = words
}

// The parts of a line that she has edited since the form was opened, and the words that it had at
// the last edit.
pub data Edits { parts: Set<Part> = Set(), words: Text? = none }

pub fn Edits.add(edit self, part: Part, words: Str) {
  @parts.add(part)
  @words = words
}

// What she's asked to check under a line that has been reworded.
pub type Reminder = stale_parts(List<Part>) | whole_amount

pub fn LineDraft.reminder(self, box: RecipeBox, edits: Edits) -> Reminder? {
  spec is_reworded = match edits.words {
    some(earlier) => @words != earlier
    none => @id is not none and @words != @saved_words
  }

  // Whatever the guess, an amount that was given for other words is never kept unsaid.
  claim if is_reworded and not @parts.measure.is_blank() { result is not none }
  claim if result is some(:stale_parts(parts)) { not parts.is_empty() }

  // Where a part can be named, that's enough, and a line that only follows its words needs nothing.
  claim if @stale_parts(box, edits.parts) returns parts and not parts.is_empty() {
    result == some(Reminder.stale_parts(parts))
  }

  claim if result is some(:whole_amount) { is_reworded and not @parts.measure.is_blank() }
  claim if @id is none and edits.words is none { result is none }

  stale = @stale_parts(box, edits.parts)
  if not stale.is_empty() { return :stale_parts(stale) }
  if @parts.measure.is_blank() or (@id is none and edits.words is none) { return none }
  if @words == (edits.words else @saved_words) { none } else { :whole_amount }
}

// The parts of a saved line that its new words no longer seem to say.
fn LineDraft.stale_parts(self, box: RecipeBox, edited: Set<Part>) -> List<Part> {
  claim every part in result {
    @id is not none and @words != @saved_words and not edited.has(part)
  }

  // A part never stops fitting her words unnoticed.
  claim if @id is not none
      and guess(box, @saved_words) returns before
      and guess(box, @words) returns now {
    every part: Part {
      if @parts.get(part) == before.parts.get(part) and not edited.has(part) {
        result.has(part) == (@parts.get(part) != now.parts.get(part))
      }
    }
  }

  if @id is none or @words == @saved_words { return [] }
  (saved, reworded) = (guess(box, @saved_words).parts, guess(box, @words).parts)
  Part.all.filter(
    part => reworded.get(part) != saved.get(part)
      and reworded.get(part) != @parts.get(part)
      and not edited.has(part)
  )
}

// The words that the guess left out, less any that a correction has put back, in either language.
pub fn LineDraft.left_out(self, box: RecipeBox) -> List<Text> {
  var put_back = List<Text>()
  if @parts.measure != @last_guess.parts.measure {
    put_back += words_in_both_languages(@parts.measure, measure_names(box))
  }

  if @parts.ingredient != @last_guess.parts.ingredient {
    put_back += words_in_both_languages(@parts.ingredient, ingredient_names(box))
  }

  @last_guess.left_out.filter(run => not words_of(run).all(word => put_back.has(word)))
}

fn words_in_both_languages(typed: Str, names: [Name]) -> List<Text> {
  english = names.first_where(name => is_same_name(name.hers, typed))?.english
  words_of("{typed} {english else ""}")
}

fn LineDraft.is_used(self) -> Bool {
  not @words.is_blank() or @id is not none or not @parts.measure.is_blank()
}

// Without an id, it's a new recipe.
pub fn RecipeDraft.save_in(self, edit box: RecipeBox, id: RecipeId?) -> RecipeId {
  // Her wording goes into the box byte for byte, and in the same order.
  claim if succeeds {
    box.recipes.get(result) is some(saved)
      and saved.name == @name
      and saved.english == @english
      and saved.method == @method
      and saved.lines.map(line => line.words)
        == @lines.filter(line => not line.words.is_blank()).map(line => line.words)
  }

  if @name.is_blank() { fail Problem { message: "Enter what she called the dish." } }
  used = @lines.filter(line => line.is_used())
  var lines = List<Line>()
  for at, draft in used {
    invariant lines.size == at and every i in 0..at {
      lines[i].words == used[i].words and not used[i].words.is_blank()
    }

    lines.push(draft.finish(edit box))
  }

  saved_id = id else RecipeId(box.new_id())
  box.put_recipe(saved_id, Recipe { name: @name, english: @english, lines, method: @method })
  saved_id
}

fn LineDraft.finish(self, edit box: RecipeBox) -> Line {
  claim if succeeds { result.words == @words and not @words.is_blank() }

  if @words.is_blank() {
    fail Problem { message: "A line has no words. Write hers, or remove it." }
  }

  Line { id: @id else LineId(box.new_id()), words: @words, amount: @amount(edit box) }
}

fn LineDraft.amount(self, edit box: RecipeBox) -> Amount? {
  // A line loses its amount only if its measure is left empty, and has the portion that's shown.
  claim if succeeds { (result is none) == @parts.measure.is_blank() }
  claim if succeeds and result is some(amount) { portion.parse(@parts.portion) == amount.portion }

  if @parts.measure.is_blank() {
    if @id is some(id) and box.times_weighed(id) > 0 {
      fail Problem { message: "“{@words}” has been weighed, so it needs its measure." }
    }

    return none
  }

  share = portion.parse(@parts.portion)
    else fail Problem { message: "Say how many for “{@words}”, {portion.hint}." }
  if @parts.ingredient.is_blank() {
    fail Problem { message: "Name the ingredient in “{@words}”." }
  }

  measure = measure_for(edit box, @parts.measure)
  Amount { portion: share, measure, ingredient: ingredient_for(edit box, @parts.ingredient) }
}
