// The first screen, with a card for each recipe.
import icons { Icon }
import ../rules/entries { Recipe, RecipeId }
import ../rules/figures { ranges_text }
import ../rules/notes { scale_of }
import ../rules/search { Excerpt, excerpts, matching_recipes, pieces }
import ../state/eating
import ../state/kitchen
import ./diners { DinerNotice }
import ./keeping { ExampleNotice }
import ./layout { Layout }
import ./picture { Picture }

const lines_on_a_card = 3

view Recipes(edit query: Text = "") at "/" in Layout {
  live found = matching_recipes(kitchen.box, @query)

  <title>"Mother's Measures"</title>
  <header>
    <hgroup>
      <h1>"Her recipes, in her words"</h1>
      <p>
        "Cook one, weigh what goes in, and ask the family. Each answer brings her bowls, spoons and handfuls closer to grams."
      </p>
    </hgroup>
    <a class="button primary" href="/recipes/new"><Icon name={icons.plus}/>"Write down a recipe"</a>
  </header>
  <div class="row toolbar">
    <input
      type="search"
      class="search"
      aria-label="Search the recipes"
      placeholder="Search, with or without accents"
      value={edit @query}
    />
    <ExampleNotice/>
  </div>
  <DinerNotice what="The grams on these cards"/>
  if kitchen.box.recipes.is_empty() {
    <p class="paper empty">"The box is empty. Begin with the dish that you miss the most."</p>
  } else if @found.is_empty() {
    <p class="paper empty" role="status">"No recipe mentions “{@query}”."</p>
  }
  <ul class="tiles bare">
    for id in @found key id {
      <RecipeCard id={id} recipe={kitchen.box.recipes[id]} query={@query}/>
    }
  </ul>
}

view RecipeCard(id: RecipeId, recipe: Recipe, query: Str) {
  live advice = recipe.amounts().map(amount => eating.advice_for(amount))
  live progress = @advice.map(it => it.finding.progress())
  live contested = @advice.count(it => it.basis == :others_disagree)
  live measures = Set.of(recipe.amounts().map(amount => amount.measure))

  <li class="paper tile">
    <hgroup>
      <h2><a href="/recipes/{id}"><Marked text={recipe.name} query={query}/></a></h2>
      <p><Marked text={recipe.english} query={query}/></p>
    </hgroup>
    <div class="ruled">
      for i, excerpt in excerpts(kitchen.box, recipe, query) key i {
        if i < lines_on_a_card { <CardLine excerpt={excerpt} query={query}/> }
      }
    </div>
    <footer>
      <span class="measures">
        for used in @measures key used {
          measure = kitchen.box.measures[used]
          <Picture shape={measure.shape} color={measure.color}/>
        }
      </span>
      if not @progress.is_empty() {
        <span class="progress">
          <span class="dots">
            for i, state in @progress key i { <i data-tone={state}></i> }
          </span>
          <small>"{@progress.count(state => state == :close)} of {@progress.size} close"</small>
          // The card may have no room for those lines.
          if @contested > 0 {
            <small class="contested">
              "Others disagree on {@contested.with_noun("line", "lines")}"
            </small>
          }
        </span>
      }
    </footer>
  </li>
}

view CardLine(excerpt: Excerpt, query: Str) {
  <p>
    <span class="hers"><Marked text={excerpt.words} query={query}/></span>
    if excerpt.amount is some(amount) {
      advice = eating.advice_for(amount)
      finding = advice.finding
      <span class="amount">
        <span class="figure" data-tone={finding.progress()}>
          match finding.progress() {
            :unknown => "? g"
            :disputed => "disputed"
            else => "{ranges_text(finding.ranges, scale_of(kitchen.box, amount))}"
          }
        </span>
        match advice.basis {
          :others_disagree => <small class="contested">"others disagree"</small>
          :fallback => <small class="muted">"everyone's notes"</small>
          :no_notes | :everyone | :chosen => {}
        }
      </span>
    }
  </p>
}

view Marked(text: Str, query: Str) {
  for i, piece in pieces(text, query) key i {
    if piece.is_match { <mark>{piece.text}</mark> } else { {piece.text} }
  }
}
