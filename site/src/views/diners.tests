import test_tabs { BrowserTab, css, open_tab, wait }
import ../rules/entries { Attempt, AttemptId }
import ../rules/fixtures { canh, che, chen, family_box, march, nam, small_box, trial, water_line }
import ./helpers {
  add_tasting, backup_from, choose_backup, cook, go_to_recipe, open_box, open_recipe, ranges,
  small_print, start_again, suggestions, tick, weigh,
}

with test_tabs

const water = "một chén nước"
const three_sides = "180–200 g or 200–260 g or 260–286 g"
const by_everyone = "Goes by everyone's notes"

fn canh_for(names: [Text]) -> BrowserTab {
  tab = open_box(family_box())
  tab.click("Canh")
  tick(tab, names)
  tab
}

fn listed(tab: BrowserTab) -> List<Text> {
  tab.click("Cooking for")
  names = tab.texts(css("[role=menuitemcheckbox]"))
  tab.press("escape")
  names
}

fn chosen(tab: BrowserTab) -> Text { tab.texts(css("#cooking-for")).join("") }

// All that a line says: its ranges, its tag, whose notes they are, and what to try.
fn line(tab: BrowserTab, number: Int) -> List<Text> {
  tab.texts(css(".line:nth-child({number}) :is(.known .row > *, .next > :not(.eyebrow))"))
}

test "for Everyone, the range that the most notes allow leads" {
  tab = canh_for([])
  expect chosen(tab) == "Everyone" and listed(tab) == ["Ba", "Dì Tư", "Minh"]
  expect line(tab, 1)
    == [three_sides, "Notes disagree", "200 g", "fits 3 of 5 notes", "or 230 g or 260 g"]
  expect line(tab, 2) == ["36–44 g", "Close", "40 g"]
  expect tab.count(css(".whose")) == 0
  go_to_recipe(tab, "Chè")
  expect suggestions(tab) == ["340 g"]
    and small_print(tab) == ["fits 3 of 5 notes", "or 390 g or 442 g"]
}

test "for Ba, a line goes by his tastings, or says that it goes by everyone's" {
  tab = canh_for(["Ba"])
  expect chosen(tab) == "Ba"
  expect line(tab, 1) == ["180–220 g", "Close", "Others disagree", "200 g"]
  expect line(tab, 2) == ["36–44 g", "Close", by_everyone, "40 g"]
  expect tab.count(css(".line:first-child .band")) == 1
    and tab.count(css(".line:first-child .tried")) == 2
  go_to_recipe(tab, "Chè")
  expect ranges(tab) == ["306–374 g"]
}

test "for Dì Tư, a line that nobody disputes says nothing of everyone or of others" {
  tab = canh_for(["Dì Tư"])
  expect line(tab, 1) == ["234–286 g", "Close", "Others disagree", "260 g"]
  expect line(tab, 2) == ["36–44 g", "Close", "40 g"]
  go_to_recipe(tab, "Chè")
  tab.click("½ ×")
  expect ranges(tab) == ["199–243 g"] and suggestions(tab) == ["220 g"]
}

test "where the chosen people disagree, the most notes lead, and in a tie the lowest range does" {
  tab = canh_for(["Minh", "Dì Tư"])
  expect chosen(tab) == "Dì Tư and Minh"
  expect line(tab, 1)
    == ["180–200 g or 234–286 g", "Notes disagree", "260 g", "fits 2 of 3 notes", "or 200 g"]
  tick(tab, ["Minh", "Ba"])
  expect line(tab, 1)
    == [three_sides, "Notes disagree", "200 g", "fits 2 of 4 notes", "or 230 g or 260 g"]
}

test "a weighing counts for whoever is chosen" {
  tab = canh_for(["Dì Tư"])
  tab.visit("/measures/{chen}")
  weigh(tab, "1", "nước", "240")
  go_to_recipe(tab, "Canh")
  expect line(tab, 1) == ["234–252 g", "Close", "Others disagree", "245 g"]
  tick(tab, ["Dì Tư", "Ba"])
  expect line(tab, 1)
    == ["180–220 g or 228–252 g", "Notes disagree", "200 g", "fits 2 of 3 notes", "or 240 g"]
}

test "ba is Ba but Bà isn't, and she stays chosen when her last tasting goes" {
  tab = canh_for([])
  tab.click("Note an attempt")
  tab.type("Grams for {water}", "190")
  add_tasting(tab, water, "ba", "too little")
  add_tasting(tab, water, "Bà", "too much")
  tab.click("Save attempt")
  expect listed(tab) == ["Ba", "Bà", "Dì Tư", "Minh"]
  expect tab.texts(css(".tasting"))[..2] == ["too little ba", "too much Bà"]
  tick(tab, ["Ba"])
  expect ranges(tab)[0] == "190–220 g"
  tick(tab, ["Ba", "Bà"])
  expect ranges(tab)[0] == "under 190 g" and suggestions(tab)[0] == "143 g"

  tab.click("Remove attempt 3")
  expect chosen(tab) == "Bà" and listed(tab) == ["Ba", "Bà", "Dì Tư", "Minh"]
  expect line(tab, 1) == [
    three_sides,
    "Notes disagree",
    by_everyone,
    "200 g",
    "fits 3 of 5 notes",
    "or 230 g or 260 g",
  ]
  tab.click("Undo")
  expect ranges(tab)[0] == "under 190 g"

  tab.click("Remove attempt 3")
  tick(tab, ["Bà"])
  expect chosen(tab) == "Everyone" and listed(tab) == ["Ba", "Dì Tư", "Minh"]
}

test "typing Hòa suggests the Hoà who has already tasted" {
  tab = canh_for([])
  cook(tab, water, "200", "Hoà", "just right")
  tab.click("Note an attempt")
  tab.click("just right: {water}")
  tab.type("Who tasted it", "Hòa")
  expect tab.texts(css("[role=option]")) == ["Hoà"]
}

test "a chosen person's note doesn't count while it's set aside" {
  tab = canh_for(["Ba"])
  tab.click("Set aside: Ba, 200 g")
  expect ranges(tab)[0] == "under 260 g" and suggestions(tab)[0] == "195 g"
  tab.visit("/disagreements")
  tab.click("Count again: Ba, 200 g")
  go_to_recipe(tab, "Canh")
  expect ranges(tab)[0] == "180–220 g"
}

test "choosing people changes no note, and no screen that shows everyone's" {
  tab = canh_for([])
  (box, under) = (tab.stored(:unsent, "recipe-box"), tab.texts(css(".side-column, .attempt, nav")))
  other = open_tab(each("/disagreements", "/measures", "/measures/{chen}"))
  screen = other.screen()
  tick(tab, ["Ba"])
  expect other.screen() == screen and tab.stored(:unsent, "recipe-box") == box
  expect tab.texts(css(".side-column, .attempt, nav")) == under
  expect tab.count(css(".side-column")) == 3 and tab.texts(css("nav .count")) == ["1"]
  expect tab.texts(css(".whose")) == ["These are everyone's notes, whoever you're cooking for."]
}

test "Everyone unticks them all" {
  tab = canh_for(["Ba", "Minh", "Everyone"])
  expect chosen(tab) == "Everyone" and ranges(tab)[0] == three_sides
}

test "before anybody has tasted, there's only Everyone" {
  tab = open_box(small_box())
  tab.click("Thịt kho")
  expect chosen(tab) == "Everyone" and listed(tab).is_empty()
  tab.click("Cooking for")
  expect tab.is_visible("People are listed here once they've tasted an attempt.")
}

fn offers(tab: BrowserTab) -> List<Text> { tab.texts(css(".weight :is(.link, .fallback)")) }
fn notice(tab: BrowserTab) -> List<Text> { tab.texts(css(".for-whom")) }

test "the attempt form offers the chosen people's weights, and says whose they are" {
  tab = canh_for(["Minh", "Dì Tư"])
  tab.click("Note an attempt")
  expect offers(tab) == ["Use 260 g", "Use 200 g", "Use 40 g"]
  expect notice(tab) == ["The suggested weights are for Dì Tư and Minh."]
  go_to_recipe(tab, "Chè")
  tick(tab, ["Minh"])
  tab.click("½ ×")
  tab.click("Note an attempt")
  expect offers(tab) == ["Use 220 g"]
}

test "an open form follows another tab's choice, keeps its typing and takes anybody's verdict" {
  (tab, other) = (canh_for([]), open_tab("/recipes/{canh}"))
  tab.click("Note an attempt")
  expect offers(tab) == ["Use 200 g", "Use 230 g", "Use 260 g", "Use 40 g"]
    and notice(tab).is_empty()
  tab.type("Grams for {water}", "210")
  add_tasting(tab, water, "Minh", "too much")
  tick(other, ["Ba"])
  expect offers(tab) == ["Use 200 g", "Use 40 g", by_everyone]
  expect notice(tab) == ["The suggested weights are for Ba."]
  tab.click("Save attempt")
  expect other.texts(css(".trial"))[0].contains("210 g")
    and other.texts(css(".tasting"))[0] == "too much Minh"
  expect ranges(tab)[0] == "180–220 g"
}

test "two tabs that have the menu open both keep their ticks" {
  (tab, other) = (canh_for([]), open_tab("/recipes/{che}"))
  tab.click("Cooking for")
  other.click("Cooking for")
  tab.click("Ba")
  other.click("Minh")
  expect chosen(tab) == "Ba and Minh" and chosen(other) == "Ba and Minh"
}

fn lessons(tab: BrowserTab) -> List<Text> { tab.texts(css(".lessons p")) }

test "what an attempt taught us is for the chosen people, and follows a change of them" {
  tab = canh_for(["Dì Tư"])
  cook(tab, water, "250", "Dì Tư", "too little")
  expect lessons(tab) == [
    "These ranges are for Dì Tư.",
    "{water} was 234–286 g, and is now 250–286 g. That also updates Chè.",
  ]
  tick(tab, ["Dì Tư", "Ba"])
  expect lessons(tab) == ["It's saved, and none of this recipe's ranges has changed for Ba."]
  tick(tab, ["Everyone"])
  expect lessons(tab) == [
    "{water} was {three_sides}, and is now 180–200 g or 250–260 g or 260–286 g. Notes disagree That also updates Chè.",
  ]
}

test "what an attempt taught us says which of its figures go by everyone's notes" {
  tab = canh_for(["Ba"])
  cook(tab, "một nắm me", "42", "Minh", "too much")
  expect lessons(tab)[1..]
    == ["một nắm me was 36–44 g by everyone's notes, and is now 36–42 g by everyone's notes."]
  cook(tab, "một nắm me", "50", "Ba", "just right")
  expect lessons(tab)[1..] == ["một nắm me was 36–42 g by everyone's notes, and is now 45–55 g."]
}

fn card_lines(tab: BrowserTab) -> List<Text> { tab.texts(css(".tile .amount > *")) }

test "the cards show the chosen people's ranges, and mark where others disagree" {
  tab = canh_for(["Ba"])
  other = open_tab("/")
  expect notice(other) == ["The grams on these cards are for Ba."]
  expect card_lines(other) == [
    "180–220 g", "others disagree", "36–44 g", "everyone's notes", "306–374 g", "others disagree",
  ]
  expect other.texts(css(".progress small"))
    == ["2 of 2 close", "Others disagree on 1 line", "1 of 1 close", "Others disagree on 1 line"]
  tick(tab, ["Dì Tư"])
  expect card_lines(other) == ["disputed", "36–44 g", "disputed"]
  tick(tab, ["Everyone"])
  expect card_lines(other) == ["disputed", "36–44 g", "disputed"] and notice(other).is_empty()
}

test "a line with no notes doesn't say that it goes by everyone's, but one with a weighing does" {
  tab = canh_for(["Ba"])
  (cards, form, measure) =
    (open_tab("/"), open_tab("/recipes/{canh}/cook"), open_tab("/measures/{nam}"))
  if each(true, false) {
    tab.click("Remove attempt 2")
  } else {
    measure.click("Set aside: Dì Tư, 40 g")
  }

  expect line(tab, 2) == ["No notes yet", "Guess, and weigh it"]
  expect card_lines(cards)[2..4] == ["? g", "306–374 g"] and offers(form) == ["Use 200 g"]

  weigh(measure, "1", "me", "40")
  expect line(tab, 2) == ["34–46 g", "Narrowing", by_everyone, "40 g"]
  expect card_lines(cards)[2..4] == ["34–46 g", "everyone's notes"]
  expect offers(form) == ["Use 200 g", "Use 40 g", by_everyone]
}

test "a card marks a disagreement on a line that it has no room for" {
  tab = open_recipe("Canh chua cá lóc")
  cook(tab, tab.texts(css(".line .hers"))[4], "110", "Ba", "too much")
  tick(tab, ["Ba"])
  tab.click("Recipes")
  expect tab.texts(css(".tile:nth-child(2) .contested"))
    == ["others disagree", "Others disagree on 2 lines"]
}

test "the choice outlasts a reload, isn't in a backup, and goes when the box is replaced" {
  tab = open_box(family_box())
  first = backup_from(tab)
  go_to_recipe(tab, "Canh")
  tick(tab, ["Dì Tư"])
  tab.reload()
  other = open_tab("/")
  expect chosen(tab) == "Dì Tư" and notice(other) == ["The grams on these cards are for Dì Tư."]
  expect other.texts(css(".tile:last-child .figure")) == ["398–486 g"]
  other.click("Chè")
  expect chosen(other) == "Dì Tư" and backup_from(tab) == first

  choose_backup(tab, first)
  tab.click("Cancel")
  expect chosen(other) == "Dì Tư"
  tab.type(css("input[type=file]"), "box.json")
  tab.click("Replace the box")
  tab.click("Canh")
  expect chosen(tab) == "Everyone" and chosen(other) == "Everyone"
}

test "starting again puts the choice back to Everyone" {
  tab = canh_for(["Ba"])
  start_again(tab, each("Empty the box", "Open the example"))
  tab.reload()
  expect tab.is_visible("Her recipes, in her words") and notice(tab).is_empty()
}

test "a saved choice that can't be read is Everyone, and isn't taken for an unreadable box" {
  tab = canh_for([])
  tab.store(:unsent, "cooking-for", "\{broken")
  tab.reload()
  expect chosen(tab) == "Everyone"
  tick(tab, ["Ba"])
  tab.reload()
  expect chosen(tab) == "Ba" and tab.count(css(".alert")) == 0
}

fn open_with_a_dozen() -> BrowserTab {
  var box = family_box()
  names: List<Text> = [
    "Bà Ngoại",
    "Ông Nội",
    "Cậu Út",
    "Mợ Út",
    "Chị Hai",
    "Anh Ba",
    "Bé Na",
    "Thím Sáu",
    "Cô Nguyễn Thị Phương Thảo ở Cần Thơ",
  ]
  trials = [trial(water_line, 230.0, names.map(name => (name, :right)))]
  box.put_attempt(AttemptId(box.new_id()), Attempt { recipe: canh, date: march(3), trials })
  tab = open_box(box)
  tab.resize(340, 640)
  tab
}

test "on a small phone, a dozen people can be ticked in a menu that stays put" {
  set_time_limit(2m)
  tab = open_with_a_dozen()
  tab.click("Canh")
  names = listed(tab)
  tab.click("Cooking for")
  menu = tab.bounding_box(css("[role=menu]"))
  expect menu.x >= 0.0
    and menu.x + menu.width <= 340.0
    and menu.y >= 0.0
    and menu.y + menu.height <= 640.0
  for name in names {
    expect tab.bounding_box(name).height >= 44.0
    tab.click(name)
    expect tab.bounding_box(css("[role=menu]")) == menu
  }

  expect tab.count(css("[aria-checked=true]")) == 12
  tab.press("escape")
  for link in ["Note an attempt", "Recipes", "Chè"] {
    tab.click(link)
    expect not tab.overflows_horizontally(css("html"))
  }
}

test "Others disagree leads to its own line's sides, and keeps the batch" {
  tab = open_recipe("Canh chua cá lóc")
  tab.resize(390, 640)
  cook(tab, "một vá nước mắm", "48", "Dì Tư", "just right")
  tick(tab, ["Ba"])
  tab.click("½ ×")
  for (number, name) in [(2, "nắm me"), (3, "vá"), (3, "vá")] {
    tab.click(css(".line:nth-child({number}) .others"))
    wait(1s)
    title = tab.bounding_box(css(".disagreement h2", text: "The notes on {name} disagree"))
    bar = tab.bounding_box(css(".shell > header"))
    expect max(0.0, bar.y + bar.height) <= title.y <= 160.0
  }

  expect suggestions(tab)[0] == "20 g"
}

test "BA and Ba are one person to cook for, but two spellings to suggest" {
  salt = "hai nhúm muối"
  tab = open_recipe("Cháo gà")
  cook(tab, salt, "2", "BA", "just right")
  expect listed(tab) == ["Anh Minh", "Ba", "Dì Tư"]
  tab.click("Note an attempt")
  tab.click("just right: {salt}")
  tab.type("Who tasted it", "ba")
  expect tab.texts(css("[role=option]")) == ["Ba", "BA"]
}
