import json
import test_tabs { BrowserTab, css, open_tab, wait }
import ../rules/box { RecipeBox }
import ../views/helpers {
  backup_from, choose_backup, last_download, one_spoon_backup, open_stored, start_again, write_down,
}

with test_tabs

test "a saved box that can't be read is offered as it is" {
  tab = open_stored("Phở, torn in ha")
  tab.click("Download it")
  expect last_download(tab) == "Phở, torn in ha"
}

fn recipes_in_backup(tab: BrowserTab) -> List<Text> {
  box = json.try_decode<RecipeBox>(backup_from(tab)) else panic("the backup isn't a box")
  box.recipes.values().map(recipe => recipe.name)
}

test "an unreadable box stays on offer beside a new one, until it's discarded" {
  tab = open_stored("\{broken")
  tab.click("Start your own")
  tab.click("Replace the box")
  write_down(tab, "Phở")
  tab.reload()
  tab.click("Download it")
  expect last_download(tab) == "\{broken" and recipes_in_backup(tab) == ["Phở"]

  tab.click("Discard it")
  tab.click("Cancel")
  expect tab.count(css(".alert")) == 1
  tab.click("Discard it")
  tab.click("Discard")
  expect tab.count(css(".alert")) == 0
  tab.reload()
  expect tab.count(css(".alert")) == 0 and recipes_in_backup(tab) == ["Phở"]
}

// What each warning's download holds.
fn on_offer(tab: BrowserTab) -> List<Text> {
  // A browser drops a tab's downloads after the tenth in quick succession.
  wait(2s)
  var texts = List<Text>()
  for place in 1..=tab.count(css(".alert")) {
    tab.click(css(".alert:nth-child({place}) button", text: "Download it"))
    texts.push(last_download(tab))
  }

  texts.sorted()
}

// In `spoil`, the other tab saves a box that this version of the page can't read.
type Event = write | empty | open_backup | open_example | reload | spoil | decline | discard

test "whatever happens next, every tab offers just the unreadable boxes that weren't discarded" {
  set_time_limit(2m)
  first = each(Event.all)
  (tab, other) = (open_stored(" Phở, torn in ha\n"), open_tab("/"))
  var kept: List<Text> = [" Phở, torn in ha\n"]

  // Each run begins with a different event, and goes round them all.
  for step in 0..=Event.all.size {
    event = Event.all[(Int(first) + step * 3) % Event.all.size]
    match event {
      :write => write_down(tab, "Bún")
      :empty => start_again(tab)
      :open_example => start_again(tab, "Open the example")
      :open_backup => {
        choose_backup(tab, one_spoon_backup)
        tab.click("Replace the box")
      }
      :reload => tab.reload()
      :spoil => {
        write_down(other, "Cơm")
        kept.push(`{"recipes": ` + "{step}")
        tab.store(:unsent, "recipe-box", kept.last())
      }
      :decline | :discard => if not kept.is_empty() {
        tab.click(css(".alert:first-child button", text: "Download it"))
        tab.click(css(".alert:first-child button", text: "Discard it"))
        tab.click(if event == :discard { "Discard" } else { "Cancel" })
        if event == :discard { kept.retain(text => text != last_download(tab)) }
      }
    }

    expect on_offer(tab) == kept.sorted() and on_offer(other) == kept.sorted()
  }
}

test "while a box is unreadable, the ordinary backup is the box that's showing" {
  expect recipes_in_backup(open_stored("\{broken")).size == 6
}

test "a box that an earlier version put aside is offered, even if it's empty" {
  (tab, text) = (open_tab("/"), each("\{broken", ""))
  tab.store(:unsent, "recipe-box.unread", text)
  tab.reload()
  expect on_offer(tab) == [text]
}

test "a change that there's no room for is reported too, and outlasts the unreadable box" {
  tab = open_stored("\{broken")
  tab.set_storage_full(true)
  write_down(tab, "Phở")
  [backup, "\{broken"] = on_offer(tab) else panic("there should be two warnings")
  expect backup.contains("Phở")

  is_still_full = each(true, false)
  tab.set_storage_full(is_still_full)
  tab.click("Discard it")
  tab.click("Discard")
  if not is_still_full { tab.reload() }
  expect on_offer(tab) == if is_still_full { [backup] } else { [] }
  expect recipes_in_backup(tab).has("Phở")
}

test "a yes discards only the box that was asked about, whatever another tab has saved meanwhile" {
  (tab, other) = (open_stored("\{broken"), open_tab("/"))
  tab.click("Discard it")
  write_down(other, "Phở")
  is_spoiled = each(false, true)
  if is_spoiled { other.store(:unsent, "recipe-box", "\{torn") }
  tab.click("Discard")
  if is_spoiled {
    expect on_offer(tab) == ["\{torn"] and on_offer(other) == ["\{torn"]
  } else {
    expect on_offer(other).is_empty() and recipes_in_backup(tab).has("Phở")
  }
}
