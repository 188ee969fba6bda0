// How a form copes with what another tab does to the entry that it was opened on.
import ../rules/problem { Problem }
import ../rules/renames { Renames }
import ../state/kitchen

// A form is drawn for this, so that it stays, with its typing, if the entry then goes.
pub helper first_seen<T: Equal + Copy + Owned>(entry: T?) {
  pub var value = entry

  // After a crash, the newest box comes back a moment after the page opens.
  task wait_for_it {
    run while @value is none and entry is not none

    @value = entry
  }
}

// Watches the entry that has this id. A form for a new entry has no id, and so watches nothing.
pub helper watch<K: Key + Copy + Owned, T: Equal + Copy + Owned>(id: K?, entries: Map<K, T>) {
  live found: T? = if id is some(saved) { entries.get(saved) } else { none }
  var was_there = @found is not none
  var known = @found
  var edition = kitchen.box.edition

  // Once the whole box has been replaced, an entry with the same id is some other entry.
  pub live current: T? = if kitchen.box.edition == @edition { @found } else { none }
  pub live is_gone = @was_there and @current is none

  // The id to save under, or none to save a new entry. It fails with a warning just once for each
  // change, so that saving again goes ahead.
  pub fn id_to_save() -> K? fails Problem {
    if @current == @known {
      return if @is_gone { none } else { id }
    }

    @known = @current
    message = if @is_gone {
      "This has been removed in another tab. Save again to add it as a new one."
    } else {
      "This has been changed in another tab. Save again to replace those changes with yours."
    }

    fail Problem { message }
  }

  // For an entry that the form's own belongs to, as an attempt does to its recipe.
  pub fn check_still_there(thing: Str) fails Problem {
    if @is_gone {
      fail Problem {
        message: "This can't be saved, because its {thing} has been removed in another tab.",
      }
    }
  }
}

// For a form that holds measures or ingredients by name. It hears of each change to the box.
pub helper watch_names(on.rename: Renames) {
  var named_in = kitchen.box

  task follow_box {
    restart on kitchen.box

    if Renames.between(@named_in, kitchen.box) is some(renames) { on.rename(renames) }
    @named_in = kitchen.box
  }
}
