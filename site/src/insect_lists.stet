// Where the grower lists the pests and their predators, and sets the limits of each.
import editing { Draft }
import ../../share/lists { Lists, Pest, Predator }
import ../../src/insects { PestDetails }
import ./figures { ratio_text }
import ./layout { Field }

pub view PestList(lists: Lists) {
  <h2>"Pests"</h2>
  <ul class="list pest-list">
    for id, pest in lists.pests key id {
      <PestRow id={id} pest={pest} predator={lists.predators[pest.predator_id].name}/>
    }
  </ul>
}

view PestRow(id: Int, pest: Pest, predator: Str) {
  var is_editing = false

  <li tabindex="-1">
    if @is_editing {
      <PestForm id={id} pest={pest} on.close={@is_editing = false}/>
    } else {
      <div>
        <span>{pest.name}</span>
        <small>"Eaten by {predator}, with up to {ratio_text(pest.ratio)} per predator"</small>
      </div>
      <button
        class="ghost small"
        aria-label="Edit the pest {pest.name}"
        on.click={@is_editing = true}
      >
        "Edit"
      </button>
    }
  </li>
}

view PestForm(id: Int, pest: Pest, on.close) {
  var draft = Draft.of(PestDetails { name: pest.name, ratio: pest.ratio })

  <form
    edits={edit @draft}
    key={id}
    on.submit={
      await Server.insects.change_pest(id, form)
      on.close()
    }
  >
    <Field label="Pest's name" value={edit @draft.name} required autofocus/>
    <RatioField value={edit @draft.ratio}/>
    <footer>
      <button type="button" on.click={on.close()}>"Cancel"</button>
      <button class="primary">"Save pest"</button>
    </footer>
  </form>
}

pub view PredatorList(lists: Lists) {
  <h2>"Predators"</h2>
  <ul class="list predator-list">
    for id, predator in lists.predators key id { <PredatorRow id={id} predator={predator}/> }
  </ul>
}

view PredatorRow(id: Int, predator: Predator) {
  var is_editing = false

  <li tabindex="-1">
    if @is_editing {
      <PredatorForm id={id} predator={predator} on.close={@is_editing = false}/>
    } else {
      <div>
        <span>{predator.name}</span>
        <small>"Wait {predator.waiting_days.with_noun("day", "days")} after a release"</small>
      </div>
      <button
        class="ghost small"
        aria-label="Edit the predator {predator.name}"
        on.click={@is_editing = true}
      >
        "Edit"
      </button>
    }
  </li>
}

view PredatorForm(id: Int, predator: Predator, on.close) {
  var draft = Draft.of(predator)

  <form
    edits={edit @draft}
    key={id}
    on.submit={
      await Server.insects.change_predator(id, form)
      on.close()
    }
  >
    <Field label="Predator's name" value={edit @draft.name} required autofocus/>
    <WaitField value={edit @draft.waiting_days}/>
    <footer>
      <button type="button" on.click={on.close()}>"Cancel"</button>
      <button class="primary">"Save predator"</button>
    </footer>
  </form>
}

view RatioField(...Field) {
  <Field
    label="Acceptable pests per predator"
    hint="With more than this, a bay has too few of the predator."
    inputmode="decimal"
    required
    ...
  />
}

view WaitField(...Field) {
  <Field
    label="Days to wait after a release"
    hint="The predator isn't recommended for a bay again until it has had this long."
    inputmode="numeric"
    required
    ...
  />
}
