// Copying and replacing the whole box.
import json
import ../rules/box { RecipeBox }
import ./eating
import ./kitchen
import ./undo

pub fn backup_text() -> Text { json.encode(kitchen.box) }

// An Undo that's still on offer belongs to the old box, and so does the choice of who's eating.
pub fn replace(other: RecipeBox) {
  undo.withdraw_offers()
  kitchen.saved.change(it => it.replace_with(other))
  eating.choose_everyone()
}
