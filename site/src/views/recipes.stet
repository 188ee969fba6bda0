// The first screen, with a card for each recipe.
import icons { Icon }
import ../kitchen
import ../rules/cards { Recipe, RecipeId }
import ./layout { Layout }
import ./picture { Picture }

const lines_on_a_card = 3

view Recipes() at "/" in Layout {
  <title>"Mother's Measures"</title>
  <header>
    <hgroup>
      <h1>"Her recipes, in her words"</h1>
      <p>
        "Cook one, weigh what goes in, and ask the family. Each answer brings her bowls, spoons and handfuls closer to grams."
      </p>
    </hgroup>
    <a class="button primary" href="/recipes/new"><Icon name={icons.plus}/>"Write down a recipe"</a>
  </header>
  <ul class="tiles bare">
    for id, recipe in kitchen.box.recipes key id { <RecipeCard id={id} recipe={recipe}/> }
  </ul>
}

view RecipeCard(id: RecipeId, recipe: Recipe) {
  live progress = recipe.amounts().map(amount => kitchen.finding_for(amount).progress())
  live measures = Set.of(recipe.amounts().map(amount => amount.measure))

  <li class="paper tile">
    <hgroup>
      <h2><a href="/recipes/{id}">{recipe.name}</a></h2>
      <p>{recipe.english}</p>
    </hgroup>
    <div class="ruled">
      for i, line in recipe.lines if i < lines_on_a_card { <p class="hers">{line.words}</p> }
    </div>
    <footer>
      <span class="measures">
        for used in @measures key used {
          measure = kitchen.box.measures[used]
          <Picture shape={measure.shape} color={measure.color}/>
        }
      </span>
      if not @progress.is_empty() {
        <span class="progress">
          <span class="dots">
            for i, state in @progress key i { <i data-tone={state}></i> }
          </span>
          <small>"{@progress.count(state => state == :close)} of {@progress.size} close"</small>
        </span>
      }
    </footer>
  </li>
}
