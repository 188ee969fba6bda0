// Copies a recipe as a message, or shows the message if the browser won't copy it.
import icons { Icon }
import widgets/dialog
import widgets/toasts
import ../rules/entries { Recipe }
import ../rules/message { message }
import ../rules/scale { Batch }
import ../state/eating
import ../state/kitchen

// The clipboard is behind a port of the page's own, so that a test can have it refuse.
pub port Copier {
  write(text: Str) within 10m -> copied | refused
}

pub data BrowserCopier {}

pub BrowserCopier is Copier {
  fn write(self, text: Str) -> Copier.write {
    if await Clipboard.write(text) { :copied } else { :refused }
  }
}

pub view CopyButton(recipe: Recipe, batch: Batch) {
  var is_refused = false

  action copy_text() {
    skip if running

    // Copying changes neither the box nor who's chosen, since any change to those is stored.
    claim never uses Storage.set

    if await Copier.write(message_now(recipe, batch)) is :copied {
      toasts.show("Copied", kind: :success)
    } else {
      @is_refused = true
    }
  }

  <button class="ghost" on.click={copy_text()}>
    <Icon name={icons.clipboard_copy}/>"Copy as text"
  </button>
  if @is_refused {
    <dialog.Dialog aria-label="Copy it by hand" on.close={@is_refused = false}>
      <div class="stack">
        <h2>"Copy it by hand"</h2>
        <p>"This browser wouldn't let the page copy it. Select the text, and copy it yourself."</p>
        <textarea
          aria-label="The recipe as text"
          readonly
          autofocus
          value={message_now(recipe, batch)}
        ></textarea>
        <footer><button on.click={@is_refused = false}>"Close"</button></footer>
      </div>
    </dialog.Dialog>
  }
}

fn message_now(recipe: Recipe, batch: Batch) -> Text {
  people: Text? = if eating.diners.is_everyone() { none } else { eating.cooking_for }
  message(kitchen.box, recipe, batch, people, amount => eating.advice_for(amount))
}
