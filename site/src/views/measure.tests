import test_tabs { css, open_tab }
import ./helpers { open_measure }

with test_tabs

test "the shelf says what each measure holds" {
  tab = open_tab("/measures")
  expect tab.texts(css(".holds .tag"))[..7] == [
    "229–247 ml", "11–21 ml", "36–44 g or 65–72 g", "50–61 g", "No notes yet", "285–315 ml",
    "over 40 ml",
  ]
}

test "a measure's chart has a bar for each note, with the oldest first" {
  tab = open_measure("chén xanh")
  expect tab.texts(css(".subject h2")) == ["One chén xanh is 229–247 ml"]
  expect tab.texts(css(".ruler small")) == ["0", "100", "200", "300", "400"]
  expect tab.texts(css(".claim strong")) == ["Ba", "Anh Minh", "Dì Tư", "Dì Tư", "The scales"]

  // 100 g of fish sauce in half the bowl is 166.7 ml, and 170 g is 283.3 ml.
  expect tab.attribute(css(".rung:nth-child(2) .allowed"), "style") == "left: 41.7%; right: 0%;"
  expect tab.attribute(css(".rung:nth-child(4) .allowed"), "style") == "left: 0%; right: 29.2%;"
  expect tab.attribute(css(".rung:nth-child(2) .strip"), "style") == "left: 57.2%; right: 38.3%;"
}

test "a measure lists every line that uses it, in grams" {
  tab = open_measure("muỗng canh")
  expect tab.texts(css(".uses a")) == ["Thịt kho trứng", "Canh chua cá lóc", "Nước mắm pha"]
  expect tab.texts(css(".uses strong")) == ["28–54 g", "18.7–36 g", "44–85 g"]
}
