// The shelf of Mother's bowls, spoons and handfuls.
import icons { Icon }
import ../rules/entries { Measure, MeasureId }
import ../rules/labels { size_text }
import ../rules/notes { subjects_of }
import ../state/kitchen
import ./layout { Layout }
import ./measure_form { MeasureDialog }
import ./picture { Picture }
import ./weights { Weights }

view Measures() at "/measures" in Layout {
  var is_adding = false

  <title>"Measures"</title>
  <header>
    <hgroup>
      <h1>"What she measured with"</h1>
      <p>"Whatever you learn about one of these reaches every recipe that uses it."</p>
    </hgroup>
    <button class="primary" on.click={@is_adding = true}>
      <Icon name={icons.plus}/>"Add a measure"
    </button>
  </header>
  if @is_adding {
    <MeasureDialog id={none} start={Measure { name: "" }} on.close={@is_adding = false}/>
  }
  if kitchen.box.measures.is_empty() {
    <p class="paper empty">
      "The shelf is empty. A measure appears here when a recipe first names it."
    </p>
  }
  <ul class="tiles shelf bare">
    for id, measure in kitchen.box.measures key id { <MeasureCard id={id} measure={measure}/> }
  </ul>
}

view MeasureCard(id: MeasureId, measure: Measure) {
  live subjects = subjects_of(kitchen.box, id)

  <li class="paper tile">
    <Picture shape={measure.shape} color={measure.color}/>
    <hgroup>
      <h2><a href="/measures/{id}">{measure.name}</a></h2>
      <p>{measure.english}</p>
    </hgroup>
    if @subjects.is_empty() { <p class="holds muted">"Nothing uses it yet."</p> }
    for subject in @subjects key subject {
      finding = kitchen.finding_on(subject)
      <p class="holds">
        <span>
          if subject.ingredient is some(it) { {kitchen.box.ingredients[it].name} } else { "Holds" }
        </span>
        <span class="tag" data-tone={finding.progress()}>
          if finding.ranges.is_empty() {
            "No notes yet"
          } else {
            <Weights text={size_text(subject, finding.ranges)}/>
          }
        </span>
      </p>
    }
  </li>
}
