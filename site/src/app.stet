// The page starts here. Each file that's imported from views/ gives its own screens' addresses.
import widgets/dialog
import ./kitchen
import ./views/cooking
import ./views/disagreements
import ./views/ingredients
import ./views/keeping
import ./views/layout { Layout, Missing }
import ./views/measure
import ./views/measures
import ./views/recipe
import ./views/recipe_form
import ./views/recipes

// The whole box is never replaced unless the person has just said yes.
claim before kitchen.replace_box(_) { dialog.confirm returned true }

view UnknownAddress() at else in Layout { <Missing thing="page"/> }
