// A box that's been used for years has many notes on each measure, and they disagree in many ways.
import test_tabs { BrowserTab, css }
import ../rules/fixtures { bowl, small_box, stew }
import ../rules/scale { Weight }
import ./helpers { Pot, open_with_pots }

with test_tabs

// Each pot has 2 g more than the last, and one person finds it too little and another too much.
fn open_after_quarrels(count: Size, address: Str) -> BrowserTab {
  pots = List.filled_by(count, i => Pot {
    grams: Weight.units(10_000 + 200 * i),
    said: [("Ba", :too_little), ("Dì Tư", :too_much)],
  })

  open_with_pots(small_box(), pots, address)
}

test "a long disagreement shows every side and every note, without repeating them all" {
  tab = open_after_quarrels(12, "/disagreements")
  expect tab.count(css(".camp")) == 13
  expect tab.count(css(".slip")) == 24 and Set.of(tab.texts(css(".slip .claim"))).size == 24
}

test "a long side opens to show all of its notes" {
  tab = open_after_quarrels(12, "/disagreements")
  expect tab.texts(css(".camp:nth-child(2) .claim"))
    == ["Ba · 100 g too little", "Dì Tư · 102 g too much"]
  tab.click(css(".camp:nth-child(2) button", text: "Show all 12 notes"))
  expect tab.count(css(".camp:nth-child(2) .slip")) == 12 and tab.count(css(".slip")) == 34
  tab.click("Show fewer")
  expect tab.count(css(".slip")) == 24
}

test "a chart with many sides still shades each one" {
  expect open_after_quarrels(12, "/measures/{bowl}").count(css(".strip")) == 13
}

test "twice as many notes never draw more than twice as much" {
  set_time_limit(2m)
  address = each(
    "/",
    "/recipes/{stew}",
    "/recipes/{stew}/cook",
    "/recipes/{stew}/edit",
    "/measures",
    "/measures/{bowl}",
    "/ingredients",
    "/disagreements",
  )
  few = open_after_quarrels(10, address).count(css("main *"))
  expect open_after_quarrels(20, address).count(css("main *")) <= 2 * few
}

test "each note stays inside its own side, however many sides there are" {
  set_time_limit(2m)
  tab = open_after_quarrels(8, "/disagreements")
  for width in [340, 800, 1280] {
    tab.resize(width, 800)
    for side in 1..=9 {
      expect not tab.overflows_horizontally(css(".camp:nth-child({side})"))
    }
  }
}
