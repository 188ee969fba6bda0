// Finds a measure or an ingredient by the name that was typed, and adds it to the box if it's new.
import unicode
import ./box { RecipeBox }
import ./entries { Color, Ingredient, IngredientId, Measure, MeasureId, Shape }
import ./names { Name, is_same_name, words_of }
import ./problem { Problem }
import ./vocabulary { color_named, shape_named, staples }

pub fn measure_names(box: RecipeBox) -> List<Name> {
  box.measures.values().map(it => Name { hers: it.name, english: it.english })
}

// The box's own ingredients, and then the staples that it doesn't have yet.
pub fn ingredient_names(box: RecipeBox) -> List<Name> {
  var names = box.ingredients.values().map(it => Name { hers: it.name, english: it.english })
  for (hers, english, _) in staples {
    if box.ingredient_named(hers) is none and box.ingredient_named(english) is none {
      names.push(Name { hers, english })
    }
  }

  names
}

// A name's key keeps its accents. This doesn't use `is_same_name`, so that it checks that too.
spec fn is_called(hers: Str, english: Str, name: Str) -> Bool {
  unicode.name_key(name) == unicode.name_key(hers)
    or unicode.name_key(name) == unicode.name_key(english)
}

pub fn measure_for(edit box: RecipeBox, name: Str) -> MeasureId {
  // A new name is kept just as it was typed, and no entry that was in the box changes.
  claim (old box).measures.has(result) or box.measures.get(result)?.name == name
  claim every id, measure in (old box).measures { box.measures.get(id) == measure }

  // It's never taken for a measure that's called something else, if only by an accent or a color.
  claim if (old box).measures.get(result) is some(known) {
    is_called(known.name, known.english, name)
  }

  if box.measure_named(name) is some(known) { return known }

  words = words_of(name)
  shape = words.filter_map(word => shape_named(word)).first() else :bowl
  usual_color: Color = if shape is :handful | :pinch | :piece { :brown } else { :steel }
  color = words.filter_map(word => color_named(word)).first() else usual_color
  id = MeasureId(box.new_id())
  box.put_measure(id, Measure { name, shape, color })
  id
}

pub fn ingredient_for(edit box: RecipeBox, name: Str) -> IngredientId {
  claim (old box).ingredients.has(result) or box.ingredients.get(result)?.name == name
  claim every id, ingredient in (old box).ingredients { box.ingredients.get(id) == ingredient }
  claim if (old box).ingredients.get(result) is some(known) {
    is_called(known.name, known.english, name)
  }

  if box.ingredient_named(name) is some(known) { return known }

  var ingredient = Ingredient { name }
  for (vietnamese, english, density) in staples {
    if is_same_name(vietnamese, name) { ingredient = Ingredient { name, english, density } }
    if is_same_name(english, name) { ingredient = Ingredient { name, density } }
  }

  id = IngredientId(box.new_id())
  box.put_ingredient(id, ingredient)
  id
}

// Without an id, it's a new one. Recipes find measures by name, so no two may share one.
pub fn save_measure(edit box: RecipeBox, id: MeasureId?, measure: Measure) {
  claim if succeeds {
    any _, saved in box.measures { saved == measure }
  }

  claim every other, kept in (old box).measures { id == other or box.measures.get(other) == kept }

  check_name(measure.name, box.measure_named(measure.name) is some(holder) and id != holder)
  box.put_measure(id else MeasureId(box.new_id()), measure)
}

pub fn save_ingredient(edit box: RecipeBox, id: IngredientId?, ingredient: Ingredient) {
  claim if succeeds {
    any _, saved in box.ingredients { saved == ingredient }
  }

  claim every other, kept in (old box).ingredients {
    id == other or box.ingredients.get(other) == kept
  }

  check_name(
    ingredient.name,
    box.ingredient_named(ingredient.name) is some(holder) and id != holder,
  )
  box.put_ingredient(id else IngredientId(box.new_id()), ingredient)
}

fn check_name(name: Str, is_taken: Bool) {
  if name.is_blank() { fail Problem { message: "Enter what she called it." } }
  if is_taken { fail Problem { message: "“{name}” is already in the box." } }
}
