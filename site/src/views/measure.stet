// One measure: how its notes narrowed it, and the recipes that use it.
import icons { Icon }
import router
import ../rules/entries { Measure, MeasureId }
import ../rules/figures { ranges_text }
import ../rules/labels { size_text, subject_name }
import ../rules/notes { Subject, scale_of, subject_of, subjects_of }
import ../state/kitchen
import ./disagreements { Disagreement }
import ./form_parts { RemoveButton }
import ./ladder { Ladder }
import ./layout { Layout, Missing }
import ./measure_form { MeasureDialog }
import ./picture { Picture }
import ./weighing { WeighingDialog }
import ./weights { Weights }

view MeasureScreen(id: MeasureId) at "/measures/{id}" in Layout {
  // Each has the measure as it was when its dialog opened, and outlasts the measure itself.
  var editing: Measure? = none
  var weighing: Measure? = none

  if kitchen.box.measures.get(id) is some(measure) {
    <title>{measure.name}</title>
    <header>
      <div class="portrait">
        <Picture shape={measure.shape} color={measure.color}/>
        <hgroup>
          <h1>{measure.name}</h1>
          <p>{measure.english}</p>
          if not measure.story.is_blank() { <p class="story">{measure.story}</p> }
        </hgroup>
      </div>
      <div class="row actions">
        if not kitchen.box.has_amount(amount => amount.measure == id) {
          <RemoveButton
            name={measure.name}
            on.remove={if kitchen.remove_measure(id) { router.replace("/measures") }}
          />
        }
        <button class="ghost" on.click={@editing = measure}>
          <Icon name={icons.pencil}/>"Edit"
        </button>
        <button class="primary" on.click={@weighing = measure}>
          <Icon name={icons.scale}/>"Weigh it"
        </button>
      </div>
    </header>
    subjects = subjects_of(kitchen.box, id)
    if subjects.is_empty() {
      <p class="paper empty">"No recipe uses it, and it hasn't been weighed."</p>
    }
    for subject in subjects key subject { <SubjectCard subject={subject}/> }
  } else {
    <Missing thing="measure"/>
  }
  if @editing is some(start) {
    <MeasureDialog id={id} start={start} on.close={@editing = none}/>
  }
  if @weighing is some(start) {
    <WeighingDialog id={id} start={start} on.close={@weighing = none}/>
  }
}

view SubjectCard(subject: Subject) {
  live finding = kitchen.finding_on(subject)

  <article class="paper stack subject">
    <div class="row">
      <h2>
        "One {subject_name(kitchen.box, subject)}"
        if not @finding.ranges.is_empty() {
          " is " <span class="size"><Weights text={size_text(subject, @finding.ranges)}/></span>
        }
      </h2>
      <span class="tag" data-tone={@finding.progress()}>{@finding.progress().label}</span>
    </div>
    if @finding.notes.is_empty() and @finding.set_aside.is_empty() {
      <p class="muted">"Weigh it once, or cook with it and ask the family."</p>
    } else {
      <Ladder finding={@finding}/>
    }
    <ul class="bare uses">
      for id, recipe in kitchen.box.recipes key id {
        for line in recipe.lines {
          amount = line.amount else continue
          if subject_of(kitchen.box, amount) != subject { continue }
          <li>
            <a href="/recipes/{id}">{recipe.name}</a>
            <div class="use">
              <span class="hers">{line.words}</span>
              <strong>
                <Weights text={ranges_text(@finding.ranges, scale_of(kitchen.box, amount))}/>
              </strong>
            </div>
          </li>
        }
      }
    </ul>
  </article>
  if @finding.is_disputed() { <Disagreement finding={@finding}/> }
}
