// The frame round every screen.
import icons { Icon }
import router
import widgets/dialog
import widgets/toasts
import ../state/kitchen
import ./keeping { StorageWarning }
import ./picture { Picture }

pub view Layout(children: view()) {
  live section = router.segments().first() else "recipes"

  <div class="shell">
    <header>
      <a class="brand" href="/"><Picture shape={:bowl} color={:blue}/>"Mother's Measures"</a>
      <nav>
        <a href="/" aria-current={if @section is "recipes" | "attempts" { "page" }}>
          <Icon name={icons.book_open}/>"Recipes"
        </a>
        <a href="/measures" aria-current={if @section == "measures" { "page" }}>
          <Icon name={icons.soup}/>"Measures"
        </a>
        <a href="/ingredients" aria-current={if @section == "ingredients" { "page" }}>
          <Icon name={icons.sprout}/>"Ingredients"
        </a>
        <a href="/disagreements" aria-current={if @section == "disagreements" { "page" }}>
          <Icon name={icons.messages_square}/>
          <span>
            "Disagreements"
            if not kitchen.disputes.is_empty() {
              " " <span class="tag count" data-tone="disputed">"{kitchen.disputes.size}"</span>
            }
          </span>
        </a>
        <a href="/backup" aria-current={if @section == "backup" { "page" }}>
          <Icon name={icons.archive}/>"Backup"
        </a>
      </nav>
    </header>
    <main class="flow">
      <StorageWarning/>
      children()
    </main>
    <dialog.ConfirmDialog/>
    <toasts.ToastList/>
  </div>
}

pub view Missing(thing: Str) {
  <title>"Not in the box"</title>
  <div class="empty">
    <h1>"That {thing} isn't in the box"</h1>
    <a class="button" href="/">"Back to the recipes"</a>
  </div>
}
