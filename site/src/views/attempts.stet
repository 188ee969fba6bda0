// The log of a recipe's attempts, with the newest first.
import icons { Icon }
import locale
import ../rules/entries { Attempt, AttemptId, Recipe, RecipeId, Tasting }
import ../rules/figures { grams_text }
import ../state/kitchen
import ../state/undo

pub view Attempts(id: RecipeId, recipe: Recipe) {
  live attempts = kitchen.box.attempts_at(id)

  <section class="stack" tabindex="-1">
    <h2>"Attempts"</h2>
    if @attempts.is_empty() {
      <p class="muted">
        "You haven't cooked this one yet. When you do, weigh what goes in and ask how it tastes."
      </p>
    }
    for i, attempt_id in @attempts.reversed() key attempt_id {
      attempt = kitchen.box.attempts.get(attempt_id) else continue
      <AttemptCard id={attempt_id} number={@attempts.size - i} attempt={attempt} recipe={recipe}/>
    }
  </section>
}

view AttemptCard(id: AttemptId, number: Int, attempt: Attempt, recipe: Recipe) {
  <article class="paper attempt">
    <div class="row">
      <h3>"Attempt {number}"</h3>
      <span class="muted when">
        {locale.date(attempt.date)}
        if attempt.batch != :full { ", {attempt.batch.label} batch" }
      </span>
      <span class="end actions">
        <a class="button ghost icon" aria-label="Edit attempt {number}" href="/attempts/{id}">
          <Icon name={icons.pencil}/>
        </a>
        <button
          class="ghost icon"
          aria-label="Remove attempt {number}"
          on.click={undo.remove_attempt(id)}
        >
          <Icon name={icons.trash_2}/>
        </button>
      </span>
    </div>
    if not attempt.remark.is_blank() { <p class="remark">{attempt.remark}</p> }
    <ul class="bare">
      for trial in attempt.trials key trial.line {
        <li class="trial">
          <span class="hers">{recipe.line(trial.line)?.words else ""}</span>
          <span class="figure">{grams_text(trial.grams)}</span>
          <div class="tastings">
            if trial.tastings.is_empty() { <span class="muted">"Nobody said"</span> }
            for i, tasting in trial.tastings key i { <TastingLine tasting={tasting}/> }
          </div>
        </li>
      }
    </ul>
  </article>
}

view TastingLine(tasting: Tasting) {
  <p class="tasting">
    <span class="tag" data-tone={tasting.verdict}>{tasting.verdict.label}</span>
    " {tasting.taster} "
    if not tasting.remark.is_blank() { <q class="muted">{tasting.remark}</q> }
    if tasting.is_set_aside { <small class="muted">" (set aside)"</small> }
  </p>
}
