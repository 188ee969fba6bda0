// The page starts here. Each file that's imported from views/ gives its own screens' addresses.
import ./views/cooking
import ./views/disagreements
import ./views/ingredients
import ./views/layout { Layout, Missing }
import ./views/measure
import ./views/measures
import ./views/recipe
import ./views/recipe_form
import ./views/recipes

view UnknownAddress() at else in Layout { <Missing thing="page"/> }
