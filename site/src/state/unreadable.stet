// Keeps each saved box that couldn't be read on offer, until it's discarded.
import json
import storage
import widgets/toasts
import ../rules/box { RecipeBox }
import ./kitchen { storage_key }

// Before the slot saves over a text that it can't read, it copies it to a key that starts this way.
const unread_prefix = "{storage_key}.unread"

// The text of each saved box that couldn't be read, and hasn't been discarded.
pub var boxes = Set<Text>()
live other_tabs = storage.watch(storage_key, on.outside_change: find_unreadable())

task follow_slot {
  restart on kitchen.saved.is_unreadable

  find_unreadable()
}

fn find_unreadable() {
  @boxes = Set.of(unreadable_keys().filter_map(key => Storage.get(:unsent, key)))
}

fn unreadable_keys() -> List<Text> {
  var keys = Storage.keys(:unsent).filter(key => key.starts_with(unread_prefix))

  // The slot may not have heard yet that another tab has saved a good box over the text.
  if kitchen.saved.is_unreadable
      and Storage.get(:unsent, storage_key) is some(text)
      and json.try_decode<RecipeBox>(text) is none {
    keys.push(storage_key)
  }

  keys
}

pub fn discard(text: Str) {
  shown = copy kitchen.box
  for key in unreadable_keys() {
    if Storage.get(:unsent, key) != text { continue }
    if not Storage.set(:unsent, key, none) {
      toasts.show("This browser wouldn't discard it.", kind: :error)
    } else if key == storage_key {
      // The box that's showing isn't saved, and may have changes that there was no room for.
      kitchen.saved.set(shown)
    }
  }

  find_unreadable()
}
