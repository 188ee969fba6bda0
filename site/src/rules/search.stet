// Finds recipes without regard to accents or case. What's shown is always the original text.
import text_search { Span }
import ./box { RecipeBox }
import ./cards { Amount, Line, Recipe, RecipeId }

// A recipe has to have every word of the query. Those that have them all in their name come first.
pub fn matching_recipes(box: RecipeBox, query: Str) -> List<RecipeId> {
  found = box.recipes.keys().filter(id => has_every_word(all_text(box, box.recipes[id]), query))
  found.sorted_by(id => not has_every_word(title_text(box.recipes[id]), query))
}

pub data Excerpt { words: Text, amount: Amount? = none, matches: Int }

// Her lines and steps. Those with the most of the query come first, and then those with a measure.
pub fn excerpts(box: RecipeBox, recipe: Recipe, query: Str) -> List<Excerpt> {
  lines = recipe.lines.map(line => Excerpt {
    words: line.words,
    amount: line.amount,
    matches: words_found(line_text(box, line), query),
  })

  steps =
    recipe.method.lines().map(step => Excerpt { words: step, matches: words_found(step, query) })
  written = (lines + steps).filter(it => not it.words.is_blank())
  written.sorted_by(it => (-it.matches, it.amount is none))
}

pub data Piece { text: Text, is_match: Bool }

// Cuts a text up for highlighting.
pub fn pieces(text: Str, query: Str) -> List<Piece> {
  spans = query.words().list().flat_map(word => spans_of(text, word))
  var cut = List<Piece>(), done = 0
  for span in spans.sorted_by(it => it.start) {
    if span.end <= done { continue }
    if span.start > done {
      cut.push(Piece { text: text[done..span.start], is_match: false })
    }

    cut.push(Piece { text: text[max(done, span.start)..span.end], is_match: true })
    done = span.end
  }

  if done < text.size { cut.push(Piece { text: text[done..], is_match: false }) }
  cut
}

// Vietnamese words are short, so a match has to start one. Otherwise "ga" would find "sugar".
fn spans_of(text: Str, word: Str) -> List<Span> {
  text_search.find_all(text, word).filter(span => not ends_in_letter(text[..span.start]))
}

fn ends_in_letter(text: Str) -> Bool { text_search.fold(text).bytes.last() is some('a'..='z') }

fn words_found(text: Str, query: Str) -> Int {
  query.words().list().count(word => not spans_of(text, word).is_empty())
}

fn has_every_word(text: Str, query: Str) -> Bool {
  query.words().list().all(word => text.lines().any(line => not spans_of(line, word).is_empty()))
}

fn title_text(recipe: Recipe) -> Text { "{recipe.name} {recipe.english}" }

fn all_text(box: RecipeBox, recipe: Recipe) -> Text {
  lines = recipe.lines.map(line => line_text(box, line)).join("\n")
  "{title_text(recipe)}\n{lines}\n{recipe.method}"
}

fn line_text(box: RecipeBox, line: Line) -> Text {
  amount = line.amount else return line.words
  (measure, ingredient) = (box.measures[amount.measure], box.ingredients[amount.ingredient])
  "{line.words} {measure.name} {measure.english} {ingredient.name} {ingredient.english}"
}
