// Says what the attempt that was just saved has changed.
import ../rules/entries { RecipeId }
import ../rules/lessons { lessons_since }
import ../state/eating
import ../state/last_attempt
import ./diners { DinerNotice }
import ./weights { Weights }

pub view Lessons(id: RecipeId) {
  saved = last_attempt.just_saved else return

  if saved.recipe != id { return }

  lessons = lessons_since(saved.earlier, saved.box, id, eating.diners, it => eating.advice_for(it))

  <div class="paper lessons" role="status">
    <h2>"What that attempt taught us"</h2>
    if not lessons.is_empty() { <DinerNotice what="These ranges"/> }
    if lessons.is_empty() and not eating.diners.is_everyone() {
      <p>"It's saved, and none of this recipe's ranges has changed for {eating.cooking_for}."</p>
    } else if lessons.is_empty() {
      <p>
        "It's saved, and no range has changed. A weight counts once someone has said how it tasted."
      </p>
    }
    for lesson in lessons {
      <p>
        <span class="hers">{lesson.words}</span>
        " was " <Weights text={lesson.before}/> ", and is now "
        <strong><Weights text={lesson.after}/></strong> ". "
        if lesson.is_disputed {
          <span class="tag" data-tone="disputed">"Notes disagree"</span>
        }
        if not lesson.also_in.is_empty() {
          <small class="muted">"That also updates {lesson.also_in.join(", ")}."</small>
        }
      </p>
    }
  </div>
}
