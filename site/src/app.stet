// The page starts here. Each file that's imported from views/ gives its own screens' addresses.
import widgets/dialog
import ./kitchen
import ./views/cooking
import ./views/copying { BrowserCopier, Copier }
import ./views/disagreements
import ./views/ingredients
import ./views/keeping
import ./views/layout { Layout, Missing }
import ./views/measure
import ./views/measures
import ./views/recipe
import ./views/recipe_form
import ./views/recipes

with Copier = BrowserCopier {}

// The whole box is never replaced unless the person has just said yes.
claim before kitchen.replace_box(_) { dialog.confirm returned true }

// Nor is an unreadable box discarded without one. All else that's stored goes through a slot.
claim before kitchen.discard_unreadable(_) { dialog.confirm returned true }

claim never uses Storage.set except [
  kitchen.discard_unreadable,
  kitchen.save,
  kitchen.replace_box,
  kitchen.choose,
  kitchen.choose_everyone,
]

view UnknownAddress() at else in Layout { <Missing thing="page"/> }
