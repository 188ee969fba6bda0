test "one and a half can be typed in several ways" {
  expect parse(each("1½", "1 ½", " 1 1/2 ", "3/2", "1.5", "1,50")) == 180
}

test "what isn't an exact portion is refused, and never rounded" {
  expect parse(
    each("", "0", "-1", "1/0", "1/7", "0.33", "101", "half", "1 2", "½½", ".", "9".repeat(30))
  ) is none
}

expect parse("2") == 240 and parse("⅓") == 40 and parse(".25") == 30
expect text(60) == "½" and text(240) == "2" and text(200) == "1⅔"
expect text(24) == "1/5" and text(165) == "1 3/8"

test "every portion reads back from how it's shown" {
  for portion in 1..=max_wholes * whole { expect parse(text(portion)) == portion }
}

test "no text makes the reader panic" (typed: Text) { _ = parse(typed) }
