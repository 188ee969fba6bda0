// The dialog for putting a measure itself on the scales.
import ../rules/entries { Measure, MeasureId }
import ../rules/weighing_draft { WeighingDraft }
import ../state/kitchen
import ./form_parts { FormDialog, GramsField, IngredientField }
import ./watching { watch, watch_names }

pub view WeighingDialog(id: MeasureId, start: Measure, on.close) {
  var untouched = WeighingDraft { measure: id, date: kitchen.today() }
  var draft = @untouched
  var problem: Text? = none
  live entry = watch(id, kitchen.box.measures)
  live measure: Measure = @entry.current else start
  live names = watch_names(on.rename: @draft.follow(value))

  fn save() {
    {
      @entry.check_still_there("measure")
      kitchen.save_weighing(copy @draft)
    } catch e {
      @problem = e.message
      return
    }

    on.close()
  }

  <FormDialog
    title="Weigh {@measure.name}"
    save_label="Save weighing"
    has_typing={@draft != @untouched}
    is_gone={@entry.is_gone}
    problem={@problem}
    on.save={save()}
    on.close={on.close()}
  >
    <p class="muted">
      "Fill it as she would, and weigh only what's in it. No two fillings are alike, so this counts as right to within {@measure.shape.leeway}%."
    </p>
    <label>
      "Filled with" <IngredientField name={edit @draft.ingredient} aria-label="Filled with"/>
    </label>
    <div class="pair">
      <label>"How many" <input autocomplete="off" value={edit @draft.portion}/></label>
      <label>"Weight" <GramsField grams={edit @draft.grams} aria-label="Weight"/></label>
    </div>
    <label>"Weighed on" <input type="date" value={edit @draft.date}/></label>
    <label>"How it was filled" <input value={edit @draft.remark}/></label>
  </FormDialog>
}
