// The dialog for adding a measure, or changing one.
import ../rules/entries { Color, Measure, MeasureId, Shape }
import ../state/kitchen
import ./form_parts { FormDialog, NamePair }
import ./picture { Picture }
import ./watching { watch }

pub view MeasureDialog(id: MeasureId?, start: Measure, on.close) {
  var draft = start
  var problem: Text? = none
  live entry = watch(id, kitchen.box.measures)

  fn save() {
    kitchen.save_measure(@entry.id_to_save(), copy @draft) catch e {
      @problem = e.message
      return
    }

    on.close()
  }

  <FormDialog
    title={if id is none { "A new measure" } else { "Edit the measure" }}
    save_label="Save measure"
    has_typing={@draft != start}
    is_gone={@entry.is_gone}
    problem={@problem}
    on.save={save()}
    on.close={on.close()}
  >
    <NamePair name={edit @draft.name} english={edit @draft.english}/>
    <div class="shapes" role="group" aria-label="Shape">
      for shape in Shape.all {
        <button
          type="button"
          class="plain"
          aria-pressed={shape == @draft.shape}
          on.click={@draft.shape = shape}
        >
          <Picture shape={shape} color={@draft.color}/>{shape.label}
        </button>
      }
    </div>
    <label>
      "Color"
      <select value={edit @draft.color}>
        for color in Color.all { <option value={color.name}>{color.label}</option> }
      </select>
    </label>
    <label>"Its story" <textarea value={edit @draft.story}></textarea></label>
  </FormDialog>
}
