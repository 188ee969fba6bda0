// Removes an attempt or a weighing, and offers to bring it back.
import widgets/toasts
import ../rules/entries { Attempt, AttemptId, Weighing, WeighingId }
import ./kitchen

type Removal = attempt(AttemptId, Attempt) | weighing(WeighingId, Weighing)

pub fn remove_attempt(id: AttemptId) {
  remove("attempt", :attempt(id, kitchen.box.attempts.get(id) else return))
}

pub fn remove_weighing(id: WeighingId) {
  remove("weighing", :weighing(id, kitchen.box.weighings.get(id) else return))
}

// Each removal has an Undo of its own, and several can be on offer at once.
action remove(thing: Text, removal: Removal) {
  overlap if running

  edition = copy kitchen.box.edition
  kitchen.change(it => match removal {
    :attempt(id, _) => it.remove_attempt(id)
    :weighing(id, _) => it.remove_weighing(id)
  })

  if await toasts.show_with_button("The {thing} was removed.", "Undo") {
    kitchen.change(it => match removal {
      :attempt(id, attempt) => it.restore_attempt(edition, id, attempt)
      :weighing(id, weighing) => it.restore_weighing(edition, id, weighing)
    })
  }
}

internal fn withdraw_offers() { remove.stop() }
