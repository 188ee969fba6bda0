// Parts that several forms share.
import text_search
import widgets/combobox
import ../kitchen
import ../rules/names { Name }
import ../rules/pantry { ingredient_names }
import ../rules/scale { Batch }

// A field that offers the names already in the box, and takes any other just as it's typed.
pub view NameField(edit name: Text, known: List<Name>, ...combobox.Combobox) {
  <div class="name-field">
    <combobox.Combobox
      text={@name}
      options={known.filter(
        option => text_search.contains("{option.hers} {option.english}", @name)
      )}
      no_options=""
      on.input={@name = value}
      on.pick={@name = value.hers}
      ...
    >
      view row(option) {
        "{option.hers} " <small class="muted">{option.english}</small>
      }
    </combobox.Combobox>
  </div>
}

pub view IngredientField(edit name: Text, ...NameField) {
  <NameField name={edit @name} known={ingredient_names(kitchen.box)} .../>
}

pub view GramsField(edit grams: Text, ...input) {
  <span class="input">
    <input inputmode="decimal" autocomplete="off" value={edit @grams} .../><span>"g"</span>
  </span>
}

pub view ProblemLine(problem: Text?) {
  if problem is some(message) { <p class="alert danger" role="alert">{message}</p> }
}

pub view BatchPicker(edit batch: Batch) {
  <div class="row" role="group" aria-label="Batch">
    <span class="eyebrow">"Batch"</span>
    <div class="segmented">
      for choice in Batch.all {
        <button type="button" aria-pressed={choice == @batch} on.click={@batch = choice}>
          {choice.label}
        </button>
      }
    </div>
  </div>
}
