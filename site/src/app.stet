// The page starts here. Each file that's imported from views/ gives its own screens' addresses.
import widgets/dialog
import ./state/eating
import ./state/kitchen
import ./state/unreadable
import ./state/whole_box
import ./views/cooking
import ./views/copying { BrowserCopier, Copier }
import ./views/disagreements
import ./views/ingredients
import ./views/keeping
import ./views/layout { Layout, Missing }
import ./views/measure
import ./views/measures
import ./views/recipe
import ./views/recipe_form
import ./views/recipes

with Copier = BrowserCopier {}

// The whole box is never replaced unless the person has just said yes.
claim before whole_box.replace(_) { dialog.confirm returned true }

// Nor is an unreadable box discarded without one. All else that's stored goes through a slot.
claim before unreadable.discard(_) { dialog.confirm returned true }

claim never uses Storage.set except [
  unreadable.discard,
  kitchen.save,
  whole_box.replace,
  eating.choose,
  eating.choose_everyone,
]

view UnknownAddress() at else in Layout { <Missing thing="page"/> }
