// One recipe, with what each of its lines comes to in grams.
import icons { Icon }
import router
import ../rules/entries { Amount, Line, RecipeId }
import ../rules/figures { ranges_text }
import ../rules/labels { batch_notice, next_text, other_weights_text }
import ../rules/notes { depends_on, scale_of }
import ../rules/portion
import ../rules/scale { Batch }
import ../state/eating
import ../state/kitchen
import ./attempts { Attempts }
import ./copying { CopyButton }
import ./diners { DinerPicker, FallbackNote }
import ./disagreements { Disagreement, sides_key }
import ./form_parts { BatchPicker, RemoveButton }
import ./gauge { Gauge, GaugeKey }
import ./layout { Layout, Missing }
import ./lessons { Lessons }
import ./picture { Picture }
import ./weights { Weights }

view RecipeScreen(id: RecipeId, edit batch: Batch = :full) at "/recipes/{id}" in Layout {
  fn remove() {
    kitchen.remove_recipe(id)
    router.replace("/")
  }

  if kitchen.box.recipes.get(id) is some(recipe) {
    <title>{recipe.name}</title>
    <header>
      <hgroup><h1>{recipe.name}</h1><p>{recipe.english}</p></hgroup>
      <div class="row actions">
        <RemoveButton
          name={recipe.name}
          detail="Its attempts and their notes go with it. This can't be undone."
          on.remove={remove()}
        />
        <a class="button ghost" href="/recipes/{id}/edit"><Icon name={icons.pencil}/>"Edit"</a>
        <CopyButton key={id} recipe={recipe} batch={@batch}/>
        <a class="button primary" href="/recipes/{id}/cook?batch={@batch.name}">
          <Icon name={icons.cooking_pot}/>"Note an attempt"
        </a>
      </div>
    </header>
    <DinerPicker/>
    <Lessons id={id}/>
    <div class="paper">
      <div class="card-top">
        <h2>"What goes in"</h2>
        <BatchPicker batch={edit @batch}/>
      </div>
      if @batch != :full {
        <p class="muted scaled">{batch_notice(@batch)}</p>
      }
      <ul class="bare lines">
        for line in recipe.lines { <LineRow line={line} batch={@batch}/> }
      </ul>
      <GaugeKey/>
      if not recipe.method.is_blank() {
        <h2 class="method-title">"How she told it"</h2>
        <p class="hers method">{recipe.method}</p>
      }
    </div>
    for finding in kitchen.disputes key finding.subject {
      if depends_on(kitchen.box, recipe, finding.subject) {
        <Disagreement finding={finding} says_whose={not eating.diners.is_everyone()}/>
      }
    }
    <Attempts id={id} recipe={recipe}/>
  } else {
    <Missing thing="recipe"/>
  }
}

view LineRow(line: Line, batch: Batch) {
  <li class="line">
    if line.amount is some(amount) {
      measure = kitchen.box.measures[amount.measure]
      <Picture shape={measure.shape} color={measure.color}/>
      <div class="words">
        <p class="hers">{line.words}</p>
        <Gloss amount={amount}/>
      </div>
      <Figures amount={amount} batch={batch}/>
    } else {
      <p class="hers words">{line.words}</p>
    }
  </li>
}

// How the page understands a line, in English where there is some.
view Gloss(amount: Amount) {
  measure = kitchen.box.measures[amount.measure]
  ingredient = kitchen.box.ingredients[amount.ingredient]

  <small class="muted gloss">
    "{portion.text(amount.portion)} × "
    <a href="/measures/{amount.measure}">{measure.in_english()}</a>
    " of {ingredient.in_english()}"
  </small>
}

view Figures(amount: Amount, batch: Batch) {
  live advice = eating.advice_for(amount)
  live finding = @advice.finding
  live scale = scale_of(kitchen.box, amount, batch)

  <div class="known">
    <div class="row">
      if not @finding.ranges.is_empty() {
        <span class="range"><Weights text={ranges_text(@finding.ranges, @scale)}/></span>
      }
      <span class="tag" data-tone={@finding.progress()}>{@finding.progress().label}</span>
      if @advice.basis == :others_disagree {
        <a class="others" href="#sides-{sides_key(@finding.subject)}">"Others disagree"</a>
      }
      <FallbackNote basis={@advice.basis}/>
    </div>
    if not @finding.ranges.is_empty() { <Gauge finding={@finding}/> }
  </div>
  <div class="next">
    <span class="eyebrow">"Try next"</span>
    if @finding.leading() is some(leader) {
      <strong><Weights text={next_text(@finding, leader, @scale)}/></strong>
      if @finding.is_disputed() {
        <small class="muted fits">
          "fits {@finding.support(leader)} of {@finding.notes.size} notes"
        </small>
        <small class="other-weights"><Weights text={other_weights_text(@finding, @scale)}/></small>
      }
    } else {
      <span class="muted">"Guess, and weigh it"</span>
    }
  </div>
}
