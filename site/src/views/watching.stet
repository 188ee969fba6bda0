// How a form copes with what another tab does to the card that it was opened on.
import ../kitchen
import ../rules/renames { Renames }

// A form is drawn for this, so that it stays, with its typing, if the card then goes.
pub helper first_seen<T: Equal + Copy + Owned>(card: T?) {
  pub var value = card

  // After a crash, the newest box comes back a moment after the page opens.
  task wait_for_it {
    run while @value is none and card is not none

    @value = card
  }
}

// A form for a new card watches none.
pub helper watch<T: Equal + Copy + Owned>(card: T?) {
  var was_there = card is not none
  var known = card
  var edition = kitchen.box.edition

  // Once the whole box has been replaced, a card with the same id is some other card.
  pub live current: T? = if kitchen.box.edition == @edition { card } else { none }
  pub live is_gone = @was_there and @current is none

  // Gives each change's warning just once, so that saving again goes ahead.
  pub fn take_warning() -> Text? {
    if @current == @known { return none }
    @known = @current
    if @is_gone {
      "This has been removed in another tab. Save again to add it as a new one."
    } else {
      "This has been changed in another tab. Save again to replace those changes with yours."
    }
  }
}

// For a form that holds measures or ingredients by name. It hears of each change to the box.
pub helper watch_names(on.rename: Renames) {
  var named_in = kitchen.box

  task follow_box {
    restart on kitchen.box

    if Renames.between(@named_in, kitchen.box) is some(renames) { on.rename(renames) }
    @named_in = kitchen.box
  }
}
