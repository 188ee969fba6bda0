// Parts that several forms share.
import icons { Icon }
import router
import text_search
import widgets/combobox
import widgets/dialog
import widgets/toasts
import ../kitchen
import ../rules/names { Name }
import ../rules/pantry { ingredient_names }
import ../rules/scale { Batch }

// A field that offers the names already in the box, and takes any other just as it's typed.
pub view NameField(edit name: Text, known: List<Name>, on.edit, ...combobox.Combobox) {
  fn enter(entered: Str) {
    if entered == @name { return }
    @name = entered
    on.edit()
  }

  <div class="name-field">
    <combobox.Combobox
      text={@name}
      options={known.filter(
        option => text_search.contains("{option.hers} {option.english}", @name)
      )}
      no_options=""
      on.input={enter(value)}
      on.pick={enter(value.hers)}
      ...
    >
      view row(option) {
        "{option.hers} " <small class="muted">{option.english}</small>
      }
    </combobox.Combobox>
  </div>
}

pub view IngredientField(edit name: Text, on.edit, ...NameField) {
  <NameField name={edit @name} known={ingredient_names(kitchen.box)} on.edit={on.edit()} .../>
}

pub view GramsField(edit grams: Text, ...input) {
  <span class="input">
    <input inputmode="decimal" autocomplete="off" value={edit @grams} .../><span>"g"</span>
  </span>
}

pub view ProblemLine(problem: Text?) {
  if problem is some(message) { <p class="alert danger" role="alert">{message}</p> }
}

pub view BatchPicker(edit batch: Batch) {
  <div class="row" role="group" aria-label="Batch">
    <span class="eyebrow">"Batch"</span>
    <div class="segmented">
      for choice in Batch.all {
        <button type="button" aria-pressed={choice == @batch} on.click={@batch = choice}>
          {choice.label}
        </button>
      }
    </div>
  </div>
}

// A form in a dialog. A click outside doesn't close it, so that a slip loses nothing.
pub view FormDialog(
  title: Str,
  save_label: Str,
  has_typing: Bool,
  is_gone: Bool,
  problem: Text?,
  on.save,
  on.close,
  children: view(),
) {
  task guard_typing {
    run while has_typing

    await router.ask_before_leaving("Leave without saving?")
  }

  task close_if_gone {
    run while is_gone and not has_typing

    on.close()
  }

  <dialog.AlertDialog aria-label={title} on.close={on.close()}>
    <form on.submit={on.save()}>
      <h2>{title}</h2>
      children()
      <ProblemLine problem={problem}/>
      <footer>
        <button class="primary">{save_label}</button>
        <button type="button" class="ghost" on.click={on.close()}>"Cancel"</button>
      </footer>
    </form>
  </dialog.AlertDialog>
}

pub view NamePair(edit name: Text, edit english: Text) {
  <div class="pair">
    <label>
      "Her name for it" <input autocomplete="off" spellcheck="false" value={edit @name}/>
    </label>
    <label>"In English" <input autocomplete="off" value={edit @english}/></label>
  </div>
}

pub view RemoveButton(name: Str, detail: Str = "", on.remove) {
  action ask() {
    skip if running

    edition = copy kitchen.box.edition
    if not await dialog.confirm("Remove {name}?", detail, accept: "Remove", is_destructive: true) {
      return
    }

    if kitchen.box.edition == edition {
      await on.remove()
    } else {
      toasts.show(
        "Nothing was removed, because the box has been replaced in another tab.",
        kind: :error,
      )
    }
  }

  <button class="ghost icon" aria-label="Remove {name}" on.click={ask()}>
    <Icon name={icons.trash_2}/>
  </button>
}
