// Says what the attempt that was just saved has changed.
import ../rules/entries { RecipeId }
import ../rules/lesson { shifts_since }
import ../state/eating
import ../state/last_attempt
import ./diners { DinerNotice }
import ./weights { Weights }

pub view News(id: RecipeId) {
  lesson = last_attempt.fresh_lesson else return

  if lesson.recipe != id { return }

  shifts = shifts_since(lesson.earlier, lesson.box, id, eating.diners, it => eating.advice_for(it))

  <div class="paper news" role="status">
    <h2>"What that attempt taught us"</h2>
    if not shifts.is_empty() { <DinerNotice what="These ranges"/> }
    if shifts.is_empty() and not eating.diners.is_everyone() {
      <p>"It's saved, and none of this recipe's ranges has changed for {eating.cooking_for}."</p>
    } else if shifts.is_empty() {
      <p>
        "It's saved, and no range has changed. A weight counts once someone has said how it tasted."
      </p>
    }
    for shift in shifts {
      <p>
        <span class="hers">{shift.words}</span>
        " was " <Weights text={shift.before}/> ", and is now "
        <strong><Weights text={shift.after}/></strong> ". "
        if shift.is_disputed {
          <span class="tag" data-tone="disputed">"Notes disagree"</span>
        }
        if not shift.also_in.is_empty() {
          <small class="muted">"That also updates {shift.also_in.join(", ")}."</small>
        }
      </p>
    }
  </div>
}
