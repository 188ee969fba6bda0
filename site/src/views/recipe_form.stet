// The form for writing down a recipe, or correcting one.
import icons { Icon }
import router
import extra/sortable { Sortable }
import ../rules/entries { RecipeId }
import ../rules/pantry { measure_names }
import ../rules/recipe_draft { Edits, LineDraft, RecipeDraft }
import ../rules/renames { Renames }
import ../state/kitchen
import ./form_parts { IngredientField, NameField, NamePair, ProblemLine }
import ./layout { Layout, Missing }
import ./line_hints { LineHints }
import ./watching { first_seen, watch, watch_names }

view NewRecipe() at "/recipes/new" in Layout { <RecipeForm id={none} start={RecipeDraft {}}/> }

view EditRecipe(id: RecipeId) at "/recipes/{id}/edit" in Layout {
  live opened = first_seen(kitchen.box.recipes.get(id).map(it => RecipeDraft.from(kitchen.box, it)))

  if @opened.value is some(start) {
    <RecipeForm id={id} start={start}/>
  } else {
    <Missing thing="recipe"/>
  }
}

view RecipeForm(id: RecipeId?, start: RecipeDraft) {
  var untouched = start
  var draft = start
  var problem: Text? = none
  live entry = watch(id, kitchen.box.recipes)
  live names = watch_names(on.rename: follow(value))
  live title = if id is none { "Write down a recipe" } else { "Edit {start.name}" }

  task guard_typing {
    run while @draft != @untouched

    await router.ask_before_leaving("Leave without saving this recipe?")
  }

  fn follow(renames: Renames) {
    @draft.follow(renames)
    @untouched.follow(renames)
  }

  fn save() {
    typed = if @entry.is_gone { @draft.as_new() } else { copy @draft }
    saved = kitchen.save_recipe(@entry.id_to_save(), typed) catch e {
      @problem = e.message
      return
    }

    router.replace("/recipes/{saved}")
  }

  fn add_line() { Window.focus("words-{@draft.add_line()}") }

  if @entry.is_gone and @draft == @untouched {
    <Missing thing="recipe"/>
    return
  }
  <title>{@title}</title>
  <header>
    <hgroup>
      <h1>{@title}</h1>
      <p>
        "Write each line just as she said it, in either language. The page guesses the amount, and you can correct it."
      </p>
    </hgroup>
  </header>
  <form class="paper" on.submit={save()}>
    <NamePair name={edit @draft.name} english={edit @draft.english}/>
    <h2>"What goes in"</h2>
    <Sortable
      class="drafts"
      items={@draft.lines}
      id={line => line.number}
      name={line => line.words}
      label="Lines"
      by_handle_only={true}
      on.move={value.apply(edit @draft.lines, line => line.number)}
    >
      view row(line) {
        at = @draft.lines.find_where(other => other.number == line.number) else return
        <LineFields
          line={edit @draft.lines[at]}
          place={at + 1}
          on.next={add_line()}
          on.remove={@draft.lines.retain(other => other.number != line.number)}
        />
      }
    </Sortable>
    <div>
      <button type="button" on.click={add_line()}><Icon name={icons.plus}/>"Add a line"</button>
    </div>
    <label>
      "How she told it"
      <textarea class="hers" spellcheck="false" value={edit @draft.method}></textarea>
    </label>
    <ProblemLine problem={@problem}/>
    <footer>
      <button class="primary">"Save recipe"</button>
      <a class="button ghost" href={if id is some(saved) { "/recipes/{saved}" } else { "/" }}>
        "Cancel"
      </a>
    </footer>
  </form>
}

view LineFields(edit line: LineDraft, place: Int, on.next, on.remove) {
  // This isn't in the draft, since a part that's changed and changed back leaves nothing to save.
  var edits = Edits {}
  live times_weighed = if @line.id is some(id) { kitchen.box.times_weighed(id) } else { 0 }

  <div class="line-fields">
    <label class="words">
      "Her words"
      <input
        id="words-{@line.number}"
        class="hers"
        aria-label="Her words, line {place}"
        placeholder={if place == 1 { "half the blue bowl of fish sauce" }}
        autocomplete="off"
        autocapitalize="off"
        spellcheck="false"
        value={@line.words}
        on.input={@line.reword(kitchen.box, value)}
        on.keydown.enter.prevent={on.next()}
      />
    </label>
    <label>
      "How many"
      <input
        aria-label="How many, line {place}"
        autocomplete="off"
        value={edit @line.parts.portion}
        on.input={@edits.add(:portion, @line.words)}
      />
    </label>
    <label class="measure">
      "Measure"
      <NameField
        aria-label="Measure, line {place}"
        name={edit @line.parts.measure}
        known={measure_names(kitchen.box)}
        on.edit={@edits.add(:measure, @line.words)}
      />
    </label>
    <label class="ingredient">
      "Ingredient"
      <IngredientField
        aria-label="Ingredient, line {place}"
        name={edit @line.parts.ingredient}
        on.edit={@edits.add(:ingredient, @line.words)}
      />
    </label>
    <button
      type="button"
      class="ghost icon"
      aria-label="Remove line {place}"
      disabled={@times_weighed > 0}
      on.click={on.remove()}
    >
      <Icon name={icons.x}/>
    </button>
    <LineHints line={@line} edits={@edits} times_weighed={@times_weighed}/>
  </div>
}
