// The form for a new attempt, or for correcting one.
import icons { Icon }
import router
import ../rules/attempt_draft { AttemptDraft, TrialDraft }
import ../rules/entries { Amount, Attempt, AttemptId, Recipe, RecipeId, Tasting }
import ../rules/figures { grams_text, number_text, range_text }
import ../rules/names { Name }
import ../rules/notes { scale_of }
import ../rules/scale { Batch, Grams, Verdict }
import ../state/eating
import ../state/kitchen
import ../state/last_attempt
import ./diners { DinerNotice, FallbackNote }
import ./form_parts { BatchPicker, GramsField, NameField, ProblemLine }
import ./layout { Layout, Missing }
import ./watching { first_seen, watch }
import ./weights { Weights }

view NewAttempt(id: RecipeId, batch: Batch = :full) at "/recipes/{id}/cook" in Layout {
  var today = kitchen.today()
  live opened = first_seen(kitchen.box.recipes.get(id))

  if @opened.value is some(recipe) {
    <AttemptForm id={none} start={Attempt { recipe: id, date: @today, batch }} recipe={recipe}/>
  } else {
    <Missing thing="recipe"/>
  }
}

view EditAttempt(id: AttemptId) at "/attempts/{id}" in Layout {
  live opened =
    first_seen(kitchen.box.attempts.get(id).map(it => (it, kitchen.box.recipes[it.recipe])))

  if @opened.value is some((attempt, recipe)) {
    <AttemptForm id={id} start={attempt} recipe={recipe}/>
  } else {
    <Missing thing="attempt"/>
  }
}

view AttemptForm(id: AttemptId?, start: Attempt, recipe: Recipe) {
  var untouched = AttemptDraft(start, recipe)
  var draft = AttemptDraft(start, recipe)
  var problem: Text? = none
  live entry = watch(id, kitchen.box.attempts)
  live dish = watch(start.recipe, kitchen.box.recipes)
  live name: Text = @dish.current?.name else recipe.name

  task guard_typing {
    run while @draft != @untouched

    await router.ask_before_leaving("Leave without saving this attempt?")
  }

  task follow_recipe {
    restart on @dish.current

    current = @dish.current else return
    @draft.follow(current)
    @untouched.follow(current)
  }

  fn save() {
    {
      @dish.check_still_there("recipe")
      last_attempt.save(@entry.id_to_save(), copy @draft)
    } catch e {
      @problem = e.message
      return
    }

    router.replace("/recipes/{start.recipe}")
  }

  if (@entry.is_gone or @dish.is_gone) and @draft == @untouched {
    <Missing thing={if id is none { "recipe" } else { "attempt" }}/>
    return
  }
  <title>"Cooking {@name}"</title>
  <header>
    <hgroup>
      <h1>"Cooking {@name}"</h1>
      <p>"Note what you weighed. You can save now, and add what everyone said after dinner."</p>
    </hgroup>
  </header>
  <DinerNotice what="The suggested weights"/>
  <form class="paper" on.submit={save()}>
    <div class="row top">
      <label>"Cooked on" <input type="date" value={edit @draft.date}/></label>
      <BatchPicker batch={edit @draft.batch}/>
    </div>
    <div>
      for i, trial in @draft.trials key trial.line.id {
        // allow(old-index): a row never waits before it writes.
        <TrialRow
          trial={edit @draft.trials[i]}
          batch={@draft.batch}
          is_in_recipe={@dish.current is some(it) and it.has_line(trial.line.id)}
        />
      }
    </div>
    <label>"How did it go?" <textarea value={edit @draft.remark}></textarea></label>
    <ProblemLine problem={@problem}/>
    <footer>
      <button class="primary">"Save attempt"</button>
      <a class="button ghost" href="/recipes/{start.recipe}">"Cancel"</a>
    </footer>
  </form>
}

view TrialRow(edit trial: TrialDraft, batch: Batch, is_in_recipe: Bool) {
  live words = @trial.line.words

  <div class="trial-row" role="group" aria-label={@words}>
    <div class="weight">
      <p class="hers">{@words}</p>
      <div class="row">
        <GramsField grams={edit @trial.grams} aria-label="Grams for {@words}"/>
        if not is_in_recipe {
          <small class="muted">"Another tab has removed this line, so it can't be saved."</small>
        } else if @trial.line.amount is some(amount) {
          <Suggested amount={amount} batch={batch} on.use={@trial.grams = number_text(value)}/>
        }
      </div>
    </div>
    <div class="verdicts">
      for i, _ in @trial.tastings key i {
        <TastingRow tasting={edit @trial.tastings[i]} on.remove={_ = @trial.tastings.remove(i)}/>
      }
      <div class="row">
        <span class="eyebrow">"Someone found it"</span>
        for verdict in Verdict.all {
          <button
            type="button"
            class="small"
            data-tone={verdict}
            aria-label="{verdict.label}: {@words}"
            on.click={@trial.tastings.push(Tasting { taster: "", verdict })}
          >
            <Icon name={icons.plus}/>{verdict.label}
          </button>
        }
      </div>
    </div>
  </div>
}

// A suggestion is never filled in by itself, or it could be saved as a weight that nobody weighed.
view Suggested(amount: Amount, batch: Batch, on.use: Grams) {
  // Another tab may have removed the ingredient since this form was opened.
  if not kitchen.box.ingredients.has(amount.ingredient) { return }

  advice = eating.advice_for(amount)
  (finding, scale) = (advice.finding, scale_of(kitchen.box, amount, batch))

  // A leading range that's too narrow to weigh has no button, and the next mustn't seem to lead.
  if finding.is_disputed()
      and finding.leading() is some(leader)
      and finding.suggestion(leader, scale) is none {
    <span class="unweighable">"Try " <Weights text={range_text(leader, scale)}/></span>
  }
  for grams in finding.suggestions(scale) key grams.units {
    <button type="button" class="link" on.click={on.use(grams)}>"Use {grams_text(grams)}"</button>
  }
  <FallbackNote basis={advice.basis}/>
}

view TastingRow(edit tasting: Tasting, on.remove) {
  <div class="tasting-row">
    <NameField
      name={edit @tasting.taster}
      known={kitchen.box.taster_spellings().map(spelling => Name { hers: spelling })}
      aria-label="Who tasted it"
      placeholder="Who?"
      autofocus={@tasting.taster.is_empty()}
    />
    <select aria-label="Verdict" data-tone={@tasting.verdict} value={edit @tasting.verdict}>
      for verdict in Verdict.all { <option value={verdict.name}>{verdict.label}</option> }
    </select>
    <input
      class="said"
      aria-label="What they said"
      placeholder="What they said"
      value={edit @tasting.remark}
    />
    <button type="button" class="ghost icon" aria-label="Remove this note" on.click={on.remove()}>
      <Icon name={icons.x}/>
    </button>
  </div>
}
