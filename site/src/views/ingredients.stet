// The table of ingredients, and the dialog for adding or changing one.
import fields { Fields }
import icons { Icon }
import extra/data_table
import ../rules/entries { Ingredient, IngredientId }
import ../rules/figures { density_text, parse_density }
import ../rules/scale { Density }
import ../state/kitchen
import ./form_parts { FormDialog, NamePair, RemoveButton }
import ./layout { Layout }
import ./watching { watch }
import ./weights { Weights }

data Row { id: Int, name: Text, english: Text, density: Density?, recipes: Int }
pub Row is Fields

live rows = kitchen.box.ingredients.map((id, it) => Row {
  id: Int(id),
  name: it.name,
  english: it.english,
  density: it.density,
  recipes: kitchen.box.recipes.count(
    (_, recipe) => recipe.amounts().any(amount => amount.ingredient == id)
  ),
})

live columns = [
  data_table.column("name", "Her name"),
  data_table.column("english", "English"),
  data_table.column("density", "100 ml weighs", searchable: false),
  data_table.column("recipes", "In recipes", searchable: false),
  data_table.actions_column("Actions", width: 104),
]

type Editing = nothing | new | existing(IngredientId, Ingredient)

view Ingredients() at "/ingredients" in Layout {
  var editing = Editing.nothing
  live table = data_table.table(@rows, row => "{row.id}", @columns, default_sort: "name")

  fn open(id: IngredientId) { @editing = :existing(id, kitchen.box.ingredients[id]) }

  <title>"Ingredients"</title>
  <header>
    <hgroup>
      <h1>"Her pantry"</h1>
      <p>
        "Say what " <Weights text="100 ml"/>
        " of an ingredient weighs, and a bowl of it tells us about a bowl of the others. Leave that out for herbs and lumps, which keep their own ranges."
      </p>
    </hgroup>
    <button class="primary" on.click={@editing = :new}>
      <Icon name={icons.plus}/>"Add an ingredient"
    </button>
  </header>
  <div class="paper stack">
    <data_table.Search table={@table}/>
    <data_table.Table
      table={@table}
      label="Ingredients"
      empty="An ingredient appears here when a recipe first names it."
    >
      view cell(row, field) {
        match field {
          "name" => <span class="hers">{row.name}</span>
          "density" => if row.density is some(grams) {
            <Weights text="{grams} g"/>
          } else {
            <span class="muted">"–"</span>
          }
          "actions" => <RowButtons
            id={IngredientId(row.id)}
            name={row.name}
            on.open={open(IngredientId(row.id))}
          />
          else => "{@table.cell_text(row, field)}"
        }
      }
    </data_table.Table>
    if @table.page_count > 1 { <data_table.Footer table={@table}/> }
  </div>
  match @editing {
    :nothing => {}
    :new => <IngredientDialog
      id={none}
      start={Ingredient { name: "" }}
      on.close={@editing = :nothing}
    />
    :existing(id, start) => <IngredientDialog id={id} start={start} on.close={@editing = :nothing}/>
  }
}

view RowButtons(id: IngredientId, name: Str, on.open) {
  if not kitchen.box.has_amount(amount => amount.ingredient == id) {
    <RemoveButton name={name} on.remove={_ = kitchen.remove_ingredient(id)}/>
  }
  <button class="ghost icon" aria-label="Edit {name}" on.click={on.open()}>
    <Icon name={icons.pencil}/>
  </button>
}

view IngredientDialog(id: IngredientId?, start: Ingredient, on.close) {
  var draft = start

  // It's held as text, so that what doesn't read as a density yet is kept like any other typing.
  var density = density_text(start.density)
  var problem: Text? = none
  live entry = watch(id, kitchen.box.ingredients)

  fn save() {
    density_read = parse_density(@density)
    if density_read is none and not @density.is_blank() {
      @problem = "Enter from 1 to 300 grams in 100 ml, as a whole number, or leave it empty."
      return
    }

    typed = Ingredient { ..@draft, density: density_read }
    kitchen.save_ingredient(@entry.id_to_save(), typed) catch e {
      @problem = e.message
      return
    }

    on.close()
  }

  <FormDialog
    title={if id is none { "A new ingredient" } else { "Edit the ingredient" }}
    save_label="Save ingredient"
    has_typing={@draft != start or @density != density_text(start.density)}
    is_gone={@entry.is_gone}
    problem={@problem}
    on.save={save()}
    on.close={on.close()}
  >
    <NamePair name={edit @draft.name} english={edit @draft.english}/>
    <label>
      "Grams in 100 ml"
      <input aria-label="Grams in 100 ml" inputmode="numeric" value={edit @density}/>
      <small>
        "Water is 100, fish sauce about 120, and sugar about 85. You can leave it empty."
      </small>
    </label>
  </FormDialog>
}
