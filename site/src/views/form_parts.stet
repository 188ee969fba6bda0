// Parts that several forms share.
import icons { Icon }
import router
import text_search
import widgets/combobox
import widgets/dialog
import widgets/toasts
import ../rules/names { Name }
import ../rules/pantry { ingredient_names }
import ../rules/scale { Batch }
import ../state/kitchen

// A field that offers the names already in the box, and takes any other just as it's typed.
pub view NameField(edit name: Text, known: List<Name>, on.edit, ...combobox.Combobox) {
  fn enter(entered: Str) {
    if entered == @name { return }
    @name = entered
    on.edit()
  }

  <div class="name-field">
    <combobox.Combobox
      text={@name}
      options={known.filter(
        option => text_search.contains("{option.hers} {option.english}", @name)
      )}
      no_options=""
      on.input={enter(value)}
      on.pick={enter(value.hers)}
      ...
    >
      view row(option) {
        "{option.hers} " <small class="muted">{option.english}</small>
      }
    </combobox.Combobox>
  </div>
}

pub view IngredientField(edit name: Text, on.edit, ...NameField) {
  <NameField name={edit @name} known={ingredient_names(kitchen.box)} on.edit={on.edit()} .../>
}

pub view GramsField(edit grams: Text, ...input) {
  <span class="input">
    <input inputmode="decimal" autocomplete="off" value={edit @grams} .../><span>"g"</span>
  </span>
}

pub view ProblemLine(problem: Text?) {
  if problem is some(message) { <p class="alert danger" role="alert">{message}</p> }
}

pub view BatchPicker(edit batch: Batch) {
  <div class="row" role="group" aria-label="Batch">
    <span class="eyebrow">"Batch"</span>
    <div class="segmented">
      for choice in Batch.all {
        <button type="button" aria-pressed={choice == @batch} on.click={@batch = choice}>
          {choice.label}
        </button>
      }
    </div>
  </div>
}

const leave_question = "Leave without saving?"

// A form in a dialog. So that a slip loses nothing, a click outside doesn't close it, and the other
// ways out ask first if there's typing.
pub view FormDialog(
  title: Str,
  save_label: Str,
  has_typing: Bool,
  is_gone: Bool,
  problem: Text?,
  on.save,
  on.close,
  children: view(),
) {
  task guard_typing {
    run while has_typing

    await router.ask_before_leaving(leave_question)
  }

  task close_if_gone {
    run while is_gone and not has_typing

    on.close()
  }

  action leave() {
    skip if running

    if has_typing
        and not await dialog.confirm(
          leave_question,
          accept: "Leave",
          decline: "Keep typing",
          is_destructive: true,
        ) {
      return
    }

    await on.close()
  }

  // After a few Escapes in a row, a browser sends each to both dialogs, and this one would ask
  // again.
  task take_escape_as_no {
    run while leave.running

    await Window.wait_for_key("Escape")
    leave.stop()
  }

  <dialog.AlertDialog aria-label={title} on.close={leave()}>
    <form on.submit={on.save()}>
      <h2>{title}</h2>
      children()
      <ProblemLine problem={problem}/>
      <footer>
        <button class="primary">{save_label}</button>
        <button type="button" class="ghost" on.click={leave()}>"Cancel"</button>
      </footer>
    </form>
  </dialog.AlertDialog>
}

pub view NamePair(edit name: Text, edit english: Text) {
  <div class="pair">
    <label>
      "Her name for it" <input autocomplete="off" spellcheck="false" value={edit @name}/>
    </label>
    <label>"In English" <input autocomplete="off" value={edit @english}/></label>
  </div>
}

pub view RemoveButton(name: Str, detail: Str = "", on.remove) {
  action ask() {
    skip if running

    edition = copy kitchen.box.edition
    if not await dialog.confirm("Remove {name}?", detail, accept: "Remove", is_destructive: true) {
      return
    }

    if kitchen.box.edition == edition {
      await on.remove()
    } else {
      toasts.show(
        "Nothing was removed, because the box has been replaced in another tab.",
        kind: :error,
      )
    }
  }

  <button class="ghost icon" aria-label="Remove {name}" on.click={ask()}>
    <Icon name={icons.trash_2}/>
  </button>
}
