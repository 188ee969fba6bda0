// Keeping the box safe: backups, starting afresh, and warnings about the browser's storage.
import browser
import icons { Icon }
import json
import router
import uploads
import widgets/dialog
import widgets/toasts
import ../example { example_box }
import ../rules/box { RecipeBox }
import ../state/kitchen
import ../state/unreadable
import ../state/whole_box
import ./layout { Layout }

fn download(text: Str, name: Str) {
  Files.download(File([text], "{name}-{kitchen.today()}.json"))
}

fn download_backup() { download(whole_box.backup_text(), "mothers-measures") }

fn contents(box: RecipeBox) -> Text {
  "{box.recipes.size.with_noun("recipe", "recipes")} and {box.attempts.size.with_noun("attempt", "attempts")}"
}

action offer_to_replace(question: Text, other: RecipeBox) {
  skip if running

  detail = "Everything that's in the box now will go, including {contents(kitchen.box)}."
  if await dialog.confirm(question, detail, accept: "Replace the box", is_destructive: true) {
    whole_box.replace(other)
    router.push("/")
  }
}

action open_backup(file: File) {
  queue if running

  if json.try_decode<RecipeBox>(await Files.read_text(file) else "") is some(other) {
    offer_to_replace("Open this backup of {contents(other)}?", other)
  } else {
    toasts.show("That file isn't a backup of a recipe box, so nothing was changed.", kind: :error)
  }
}

view Keeping() at "/backup" in Layout {
  <title>"Backup"</title>
  <header>
    <hgroup>
      <h1>"Keep it safe"</h1>
      <p>
        "The box has {contents(kitchen.box)}. It lives only in this browser, and is sent nowhere."
      </p>
    </hgroup>
  </header>
  <div class="tiles">
    <div class="paper stack">
      <h2>"Make a copy"</h2>
      <p>"One file holds everything. Keep it somewhere safe, or send it to a sister."</p>
      <div>
        <button class="primary" on.click={download_backup()}>
          <Icon name={icons.download}/>"Download a backup"
        </button>
      </div>
    </div>
    <div class="paper stack">
      <h2>"Open a copy"</h2>
      <p>"A backup takes the place of what's in the box now. You'll be asked first."</p>
      <div>
        <uploads.FileButton
          accept=".json"
          multiple={false}
          on.files={for file in value { open_backup(file) }}
        >
          "Open a backup"
        </uploads.FileButton>
      </div>
    </div>
    <div class="paper stack">
      <h2>"Start again"</h2>
      <p>"Begin with an empty box, or go back to the example that it came with."</p>
      <div class="row">
        <button on.click={offer_to_replace("Start an empty box?", RecipeBox())}>
          "Empty the box"
        </button>
        <button on.click={offer_to_replace("Open the example?", example_box())}>
          "Open the example"
        </button>
      </div>
    </div>
  </div>
}

pub view ExampleNotice() {
  if kitchen.box.is_example {
    <p class="muted example">
      "This is an example family's box, for you to try things in. "
      <button class="link" on.click={offer_to_replace("Start an empty box?", RecipeBox())}>
        "Start your own"
      </button>
    </p>
  }
}

action offer_to_discard(text: Text) {
  skip if running

  detail = "It may be the only copy of her recipes, so download it first. The box that you see won't change."
  if await dialog.confirm(
    "Discard the unreadable box?",
    detail,
    accept: "Discard",
    is_destructive: true,
  ) {
    unreadable.discard(text)
  }
}

pub view StorageWarning() {
  for text in unreadable.boxes key text {
    <div class="alert danger row" role="alert">
      "A saved box couldn't be read. It's kept apart from the box that you see, and isn't in its backups."
      <button on.click={download(text, "mothers-measures-unreadable")}>"Download it"</button>
      <button on.click={offer_to_discard(text)}>"Discard it"</button>
    </div>
  }
  if kitchen.has_save_failed {
    <div class="alert danger row" role="alert">
      "This browser couldn't save your last change. Download a backup before you close the page."
      <button on.click={download_backup()}>"Download it"</button>
    </div>
  }
}
