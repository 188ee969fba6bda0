// Draws text that has weights or ranges in it, and never wraps a line between one and its unit. A
// no-break space would do that too, but the same words are copied as plain text.

pub view Weights(text: Str) {
  words = text.split(' ').list()

  for i, word in words key i {
    if is_unit(word) { continue }
    if i > 0 { " " }
    if words.get(i + 1) is some(unit) and is_unit(unit) {
      <span class="unbroken">"{word} {unit}"</span>
    } else {
      {word}
    }
  }
}

fn is_unit(word: Str) -> Bool { word is "g" | "ml" }
