// The page starts here. Each file that's imported from views/ gives its own screens' addresses.
import calls { CallError }
import ./views/cooking
import ./views/disagreements
import ./views/layout { Layout, Missing }
import ./views/recipe
import ./views/recipes

view UnknownAddress(error: CallError) at else in Layout { <Missing thing="page"/> }
