// Finds recipes without regard to accents or case. What's shown is always the original text.
import text_search { Span }
import ./box { RecipeBox }
import ./entries { Amount, Line, Recipe, RecipeId }

// A recipe has to have every word of the query. Those that have them all in their name come first.
pub fn matching_recipes(box: RecipeBox, query: Str) -> List<RecipeId> {
  claim every id, recipe in box.recipes {
    result.has(id) == every word in text_search.fold(query).word_list() {
      bare(word).is_empty() or mentions(box, recipe, bare(word))
    }
  }

  claim every id in result { box.recipes.has(id) }

  words = plain_words(query)
  found =
    box.recipes.keys().filter(id => words.all(word => is_in_recipe(box, box.recipes[id], word)))
  prove every id, recipe in box.recipes {
    found.has(id) == every word in words { mentions(box, recipe, word.bytes) }
  }

  found.sorted_by(id => not words.all(word => is_in_title(box.recipes[id], word)))
}

// A query's word without the punctuation at its ends.
pub spec fn bare(word: [u8]) -> [u8] { word.trim_chars(ascii_set(",.;:!?()\"'")) }

// With its accents and capitals taken off, the text has a word that starts this way.
pub spec fn says(text: Str, word: [u8]) -> Bool {
  starts_a_word(text_search.fold(text).bytes, word)
}

spec fn starts_a_word(plain: [u8], word: [u8]) -> Bool {
  any at in 0..plain.size {
    appears_at(plain, word, at) and (at == 0 or not ('a' <= plain[at - 1] <= 'z'))
  }
}

pub spec fn mentions(box: RecipeBox, recipe: Recipe, word: [u8]) -> Bool {
  says(recipe.name, word)
    or says(recipe.english, word)
    or says(recipe.method, word)
    or any line in recipe.lines {
      says(line.words, word) or (line.amount is some(amount) and names(box, amount, word))
    }
}

spec fn names(box: RecipeBox, amount: Amount, word: [u8]) -> Bool {
  (box.measures.get(amount.measure) is some(measure)
      and (says(measure.name, word) or says(measure.english, word)))
    or (box.ingredients.get(amount.ingredient) is some(ingredient)
      and (says(ingredient.name, word) or says(ingredient.english, word)))
}

// Typing the accents or leaving them out finds the same recipes, in the same order.
pub proof fn accents_make_no_difference(box: RecipeBox, typed: Str, retyped: Str) {
  require text_search.fold(typed) == text_search.fold(retyped)
  claim if matching_recipes(box, typed) returns first
      and matching_recipes(box, retyped) returns second {
    first == second
  }
}

// A dish is never missed by someone who types its name, with whatever accents and capitals.
pub proof fn a_name_finds_its_recipe(box: RecipeBox, id: RecipeId, query: Str) {
  require box.recipes.has(id) and text_search.fold(query) == text_search.fold(box.recipes[id].name)
  claim if matching_recipes(box, query) returns found { found.has(id) }

  plain = text_search.fold(query).bytes
  words_start_after_spaces(plain, 0)
  prove every word in plain.word_list() {
    bare(word).is_empty() or starts_a_word(plain, bare(word))
  } by {
    bare_word_starts_a_word(plain, word)
  }
}

// No punctuation is a letter, so what follows some starts a word too.
proof fn bare_word_starts_a_word(text: [u8], word: [u8]) {
  require any at in 0..text.size {
    appears_at(text, word, at) and (at == 0 or text[at - 1].is_space())
  }

  claim bare(word).is_empty() or starts_a_word(text, bare(word))

  marks = ascii_set(",.;:!?()\"'")
  skipped = word.trim_end_chars(marks).skip(0, marks)
  prove every at in 0..text.size {
    if appears_at(text, word, at) and (at == 0 or text[at - 1].is_space()) {
      appears_at(text, bare(word), at + skipped)
        and (at + skipped == 0 or not ('a' <= text[at + skipped - 1] <= 'z'))
    }
  }
}

proof fn words_start_after_spaces(text: [u8], from: Int) {
  require 0 <= from <= text.size and (from == 0 or from == text.size or text[from].is_space())
  decreases text.size - from
  claim every word in text[from..].word_list() {
    any at in 0..text.size {
      appears_at(text, word, at) and (at == 0 or text[at - 1].is_space())
    }
  }

  rest = text[from..]
  start = rest.word_start(0)
  if start == rest.size { return }
  end = rest.word_end(start + 1)
  prove appears_at(text, rest[start..end], from + start)
  words_start_after_spaces(text, from + end)
}

pub data Excerpt { words: Text, amount: Amount? = none, matches: Int }

// Her lines and steps. Those with the most of the query come first, and then those with a measure.
pub fn excerpts(box: RecipeBox, recipe: Recipe, query: Str) -> List<Excerpt> {
  // An excerpt is one of her lines or steps as she wrote it, and a line keeps its own amount.
  claim every excerpt in result {
    (any line in recipe.lines {
      line.words == excerpt.words and line.amount == excerpt.amount
    }) or (recipe.method.lines().has(excerpt.words) and excerpt.amount is none)
  }

  claim every line in recipe.lines {
    line.words.is_blank() or any excerpt in result { excerpt.words == line.words }
  }

  words = plain_words(query)
  lines = recipe.lines.map(line => Excerpt {
    words: line.words,
    amount: line.amount,
    matches: words.count(word => is_in_line(box, line, word)),
  })

  steps = recipe.method.lines()
    .map(step => Excerpt { words: step, matches: words.count(word => is_in(step, word)) })
  written = (lines + steps).filter(it => not it.words.is_blank())
  written.sorted_by(it => (-it.matches, it.amount is none))
}

pub data Piece { text: Text, is_match: Bool }

// Cuts a text up for highlighting.
pub fn pieces(text: Str, query: Str) -> List<Piece> {
  // The pieces join up to just what she wrote.
  claim joined(result) == text.bytes

  spans = plain_words(query).flat_map(word => spans_of(text, word))
  var cut = List<Piece>(), done = 0
  for span in spans.sorted_by(it => it.start) {
    invariant 0 <= done <= text.size and joined(cut) == text.bytes[..done]

    if span.end <= done { continue }
    if span.start > done {
      cut.push(Piece { text: text[done..span.start], is_match: false })
    }

    cut.push(Piece { text: text[max(done, span.start)..span.end], is_match: true })
    done = span.end
  }

  if done < text.size { cut.push(Piece { text: text[done..], is_match: false }) }
  cut
}

spec fn joined(cut: [Piece]) -> [u8] { cut.flat_map(piece => piece.text.bytes) }

fn spans_of(text: Str, word: Str) -> List<Span> {
  text_search.find_all(text, word).filter(span => not ends_in_letter(text[..span.start]))
}

fn ends_in_letter(text: Str) -> Bool { text_search.fold(text).bytes.last() is some('a'..='z') }

// Curly quotation marks aren't here, since folding straightens them.
const punctuation = ascii_set(",.;:!?()\"'")

// A search only has to find a word, and saves none, so it takes off more than a guess does in
// names.stet: "?", quotation marks and the point in ".5" as well.
fn trim_for_search(word: Str) -> Text {
  claim result.bytes == bare(word.bytes)

  word.trim_chars(punctuation)
}

fn plain_words(query: Str) -> List<Text> {
  spec typed = text_search.fold(query).word_list()
  claim every word in typed {
    bare(word).is_empty() or any plain in result { plain.bytes == bare(word) }
  }

  claim every plain in result {
    not plain.is_empty() and any word in typed { plain.bytes == bare(word) }
  }

  words = text_search.fold(query).words().list().map(trim_for_search)
  words.filter(word => not word.is_empty())
}

// Vietnamese words are short, so a match has to start one. Otherwise "ga" would find "sugar".
fn is_in(text: Str, word: Str) -> Bool {
  claim result == says(text, word.bytes)

  plain = text_search.fold(text)
  for at in 0..plain.size {
    if at > 0 and plain[at - 1] is 'a'..='z' { continue }
    if plain.bytes[at..].starts_with(word) { return true }
  }

  false
}

fn is_in_title(recipe: Recipe, word: Str) -> Bool {
  is_in(recipe.name, word) or is_in(recipe.english, word)
}

fn is_in_recipe(box: RecipeBox, recipe: Recipe, word: Str) -> Bool {
  claim result == mentions(box, recipe, word.bytes)

  is_in_title(recipe, word)
    or recipe.lines.any(line => is_in_line(box, line, word))
    or is_in(recipe.method, word)
}

fn is_in_line(box: RecipeBox, line: Line, word: Str) -> Bool {
  if is_in(line.words, word) { return true }
  amount = line.amount else return false
  (measure, ingredient) = (box.measures[amount.measure], box.ingredients[amount.ingredient])
  is_in(measure.name, word)
    or is_in(measure.english, word)
    or is_in(ingredient.name, word)
    or is_in(ingredient.english, word)
}
