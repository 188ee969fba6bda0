import ./fixtures { small_box }

fn guessed(phrase: Str) -> Text {
  parts = guess(small_box(), phrase)
  "{parts.portion} | {parts.measure} | {parts.ingredient}"
}

test "a phrase is read in either language" {
  expect guessed(each("Nửa chén xanh nước mắm ngon", "half the blue bowl of fish sauce"))
    == "½ | chén xanh | nước mắm"
}

test "portions are read from words and from figures" {
  expect guessed(each("một phần ba chén xanh đường", "a third of the blue bowl of sugar"))
    == "⅓ | chén xanh | đường"
  expect guessed(
    each("chén xanh rưỡi nước", "1,5 chén xanh nước", "one and a half blue bowl water")
  ) == "1½ | chén xanh | nước"
  expect guessed("one and a quarter blue bowl of sugar") == "1¼ | chén xanh | đường"
  expect guessed("three quarters of the blue bowl of sugar") == "¾ | chén xanh | đường"
}

test "a vague portion is left for the person to fill in" {
  expect guessed("lưng chén xanh đường") == " | chén xanh | đường"
}

test "names that the box doesn't have are guessed too" {
  expect guessed("hai nắm rau om, xắt nhỏ") == "2 | nắm | rau om"
  expect guessed("the red cup of stock") == "1 | red cup | stock"
}

test "năm is five and nấm is a mushroom, and neither is a handful" {
  expect guessed("năm tai nấm") == " |  | "
}

test "no phrase makes the reader panic" (phrase: Text) { _ = guessed("{phrase} chén {phrase}") }
