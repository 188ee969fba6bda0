// A draft holds its measures and ingredients by name, and another tab may rename those meanwhile.
import ./box { RecipeBox }

// What became of the names in a box when it changed.
pub type Renames { earlier: RecipeBox, now: RecipeBox }

// A box that has been replaced has renamed nothing, since its ids belong to other entries.
pub fn Renames.between(earlier: RecipeBox, now: RecipeBox) -> Renames? {
  if now.edition == earlier.edition { Renames { earlier, now } } else { none }
}

// Each gives the name for what `name` stood for. That's `name` itself if it still finds the same
// entry, or if the entry has gone or was never there.
pub fn Renames.measure(self, name: Str) -> Text {
  id = @earlier.measure_named(name) else return name
  if @now.measure_named(name) == id { name } else { @now.measures.get(id)?.name else name }
}

pub fn Renames.ingredient(self, name: Str) -> Text {
  id = @earlier.ingredient_named(name) else return name
  if @now.ingredient_named(name) == id { name } else { @now.ingredients.get(id)?.name else name }
}
