import json
import test_tabs { BrowserTab, css, open_tab, wait }
import ../rules/box { RecipeBox }
import ./helpers {
  add_tasting, backup_from, choose_backup, cook, last_download, open_measure, open_recipe,
  open_stored, ranges, start_again, suggestions, weigh, write_down,
}

with test_tabs

test "a backup brings back a box that was emptied" {
  tab = open_recipe("Thịt kho trứng")
  tab.click("Remove attempt 1")
  backup = backup_from(tab)
  start_again(tab)
  expect tab.count(css(".tile")) == 0 and not tab.is_visible("Undo")

  choose_backup(tab, backup)
  expect tab.is_visible("Open this backup of 6 recipes and 4 attempts?")
  tab.click("Replace the box")
  tab.click("Thịt kho trứng")
  expect ranges(tab)[1] == "over 28 g"
}

test "an Undo for a weighing doesn't outlast its box" {
  tab = open_measure("chén xanh")
  tab.click("Remove: weighing, 235 g")
  tab.click("Backup")
  expect tab.is_visible("Undo")
  tab.click("Empty the box")
  tab.click("Replace the box")
  expect not tab.is_visible("Undo")
}

// Each has capitals, and an accent that was typed apart from its letter.
fn hers(what: Str) -> Text { "{what} Cu\u{309}a MẸ" }

test "whatever is typed is shown as it was, after a reload and a backup" {
  (line, measure, filling) = (hers("Line"), hers("Measure"), hers("Filling"))
  tab = open_tab("/recipes/new")
  tab.type("Her name for it", hers("Dish"))
  tab.type("Her words, line 1", line)
  tab.type("How many, line 1", "1")
  tab.type("Measure, line 1", measure)
  tab.type("Ingredient, line 1", hers("Herb"))
  tab.type("How she told it", hers("Method"))
  tab.click("Save recipe")
  tab.click("Note an attempt")
  tab.type("Grams for {line}", "10")
  add_tasting(tab, line, hers("Aunt"), "just right")
  tab.type("What they said", hers("Said"))
  tab.type("How did it go?", hers("Remark"))
  tab.click("Save attempt")
  tab.click(measure)
  weigh(tab, "1", filling, "20")

  tab.reload()
  other = open_tab("/", browser: "her sister's")
  choose_backup(other, backup_from(tab))
  other.click("Replace the box")
  other.click(hers("Dish"))
  expect other.texts(css("h1, .line .hers, .method, .remark, .tasting")) == [
    hers("Dish"),
    line,
    hers("Method"),
    hers("Remark"),
    "just right {hers("Aunt")} {hers("Said")}",
  ]
  other.click(measure)
  expect other.texts(css("h1, .subject h2, .note q")) == [
    measure,
    "One {measure} {hers("Herb")} is 9–11 g",
    hers("Said"),
    "One {measure} {filling} is 19–21 g",
  ]
}

// The page wrote this before it knew any size words, and so both lines are under "muỗng".
const one_spoon_backup: Str = embed "one_spoon_backup.json"

test "saved lines keep their measure until it's changed by hand" {
  tab = open_tab("/")
  choose_backup(tab, one_spoon_backup)
  tab.click("Replace the box")
  tab.click("Cá kho")
  expect ranges(tab) == ["32–40 g", "16.2–19.8 g"]
  tab.click("Edit")
  tab.type("Her words, line 2", "một muỗng cà phê muối hột")
  tab.click("Save recipe")
  expect ranges(tab) == ["32–40 g", "16.2–19.8 g"]
  tab.click("Edit")
  tab.type("Measure, line 2", "muỗng cà phê")
  tab.click("Save recipe")
  expect ranges(tab) == ["32–40 g"] and tab.texts(css(".line .tag")) == ["Close", "No notes yet"]
}

test "a file that isn't a backup changes nothing, and nor does saying no" {
  tab = open_tab("/")
  tab.click("Start your own")
  tab.click("Cancel")
  choose_backup(tab, `{"name": "something else"}`)
  expect tab.has_text(css(".toast"), "isn't a backup")
  tab.click("Recipes")
  expect tab.count(css(".tile")) == 6
}

test "from an empty box, two attempts give a range" {
  words = "half the blue bowl of fish sauce"
  tab = open_tab("/")
  tab.click("Start your own")
  tab.click("Replace the box")
  expect not tab.is_visible("Start your own")
  for screen in ["Measures", "Ingredients", "Disagreements", "Recipes"] { tab.click(screen) }
  write_down(tab, "Cá kho tộ", [words])
  cook(tab, words, "80", "Ba", "too little")
  expect ranges(tab) == ["over 80 g"] and suggestions(tab) == ["100 g"]
  cook(tab, words, "100", "Ba", "too much")
  expect ranges(tab) == ["80–100 g"] and suggestions(tab) == ["90 g"]
}

test "a change that can't be saved is reported, and can still be downloaded" {
  tab = open_recipe("Chè đậu xanh")
  tab.set_storage_full(true)
  cook(tab, "một nhúm muối cho đậm", "0,5", "Bà Ngoại", "just right")
  tab.click("Download it")
  expect last_download(tab).contains("Bà Ngoại")
}

test "a saved box that can't be read is offered as it is" {
  tab = open_stored("Phở, torn in ha")
  tab.click("Download it")
  expect last_download(tab) == "Phở, torn in ha"
}

fn recipes_in_backup(tab: BrowserTab) -> List<Text> {
  box = json.try_decode<RecipeBox>(backup_from(tab)) else panic("the backup isn't a box")
  box.recipes.values().map(recipe => recipe.name)
}

test "an unreadable box stays on offer beside a new one, until it's discarded" {
  tab = open_stored("\{broken")
  tab.click("Start your own")
  tab.click("Replace the box")
  write_down(tab, "Phở")
  tab.reload()
  tab.click("Download it")
  expect last_download(tab) == "\{broken" and recipes_in_backup(tab) == ["Phở"]

  tab.click("Discard it")
  tab.click("Cancel")
  expect tab.count(css(".alert")) == 1
  tab.click("Discard it")
  tab.click("Discard")
  expect tab.count(css(".alert")) == 0
  tab.reload()
  expect tab.count(css(".alert")) == 0 and recipes_in_backup(tab) == ["Phở"]
}

// What each warning's download holds.
fn on_offer(tab: BrowserTab) -> List<Text> {
  // A browser drops a tab's downloads after the tenth in quick succession.
  wait(2s)
  var texts = List<Text>()
  for place in 1..=tab.count(css(".alert")) {
    tab.click(css(".alert:nth-child({place}) button", text: "Download it"))
    texts.push(last_download(tab))
  }

  texts.sorted()
}

// In `spoil`, the other tab saves a box that this version of the page can't read.
type Event = write | empty | open_backup | open_example | reload | spoil | decline | discard

test "whatever happens next, every tab offers just the unreadable boxes that weren't discarded" {
  set_time_limit(2m)
  first = each(Event.all)
  (tab, other) = (open_stored(" Phở, torn in ha\n"), open_tab("/"))
  var kept: List<Text> = [" Phở, torn in ha\n"]

  // Each run begins with a different event, and goes round them all.
  for step in 0..=Event.all.size {
    event = Event.all[(Int(first) + step * 3) % Event.all.size]
    match event {
      :write => write_down(tab, "Bún")
      :empty => start_again(tab)
      :open_example => start_again(tab, "Open the example")
      :open_backup => {
        choose_backup(tab, one_spoon_backup)
        tab.click("Replace the box")
      }
      :reload => tab.reload()
      :spoil => {
        write_down(other, "Cơm")
        kept.push(`{"recipes": ` + "{step}")
        tab.store(:unsent, "recipe-box", kept.last())
      }
      :decline | :discard => if not kept.is_empty() {
        tab.click(css(".alert:first-child button", text: "Download it"))
        tab.click(css(".alert:first-child button", text: "Discard it"))
        tab.click(if event == :discard { "Discard" } else { "Cancel" })
        if event == :discard { kept.retain(text => text != last_download(tab)) }
      }
    }

    expect on_offer(tab) == kept.sorted() and on_offer(other) == kept.sorted()
  }
}

test "while a box is unreadable, the ordinary backup is the box that's showing" {
  expect recipes_in_backup(open_stored("\{broken")).size == 6
}

test "a box that an earlier version put aside is offered, even if it's empty" {
  (tab, text) = (open_tab("/"), each("\{broken", ""))
  tab.store(:unsent, "recipe-box.unread", text)
  tab.reload()
  expect on_offer(tab) == [text]
}

test "a change that there's no room for is reported too, and outlasts the unreadable box" {
  tab = open_stored("\{broken")
  tab.set_storage_full(true)
  write_down(tab, "Phở")
  [backup, "\{broken"] = on_offer(tab) else panic("there should be two warnings")
  expect backup.contains("Phở")

  is_still_full = each(true, false)
  tab.set_storage_full(is_still_full)
  tab.click("Discard it")
  tab.click("Discard")
  if not is_still_full { tab.reload() }
  expect on_offer(tab) == if is_still_full { [backup] } else { [] }
  expect recipes_in_backup(tab).has("Phở")
}

test "a yes discards only the box that was asked about, whatever another tab has saved meanwhile" {
  (tab, other) = (open_stored("\{broken"), open_tab("/"))
  tab.click("Discard it")
  write_down(other, "Phở")
  is_spoiled = each(false, true)
  if is_spoiled { other.store(:unsent, "recipe-box", "\{torn") }
  tab.click("Discard")
  if is_spoiled {
    expect on_offer(tab) == ["\{torn"] and on_offer(other) == ["\{torn"]
  } else {
    expect on_offer(other).is_empty() and recipes_in_backup(tab).has("Phở")
  }
}
