// Draws text that has weights or ranges in it, and never wraps a line between one and its unit. A
// no-break space would do that too, but the same words are copied as plain text.

pub view Weights(text: Str) {
  (figures, rest) = figures_in(text)

  for i, (before, figure) in figures key i { {before}<span class="unbroken">{figure}</span> }
  {rest}
}

// Each figure with its unit, after the words that come before it, and then the words that are left.
fn figures_in(text: Str) -> (List<(Text, Text)>, Text) {
  var figures = List<(Text, Text)>(), passed = 0, last_word = 0, at = 0
  for word in text.split(' ') {
    end = at + word.size
    if word is "g" | "ml" {
      figures.push((text[passed..last_word], text[last_word..end]))
      passed = end
    }

    last_word = max(at, passed)
    at = end + 1
  }

  (figures, text[passed..])
}

expect figures_in("under 2.5 g or 3–4 g by everyone's notes")
  == ([("under ", "2.5 g"), (" or ", "3–4 g")], " by everyone's notes")

expect figures_in("unknown") == ([], "unknown")
