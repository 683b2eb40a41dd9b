// Where the grower lists the pests and their predators, and sets the limits of each.
import calls
import editing { Draft }
import widgets/dialog
import ../../share/lists { Lists, Pest, Predator }
import ../../src/insects { PestDetails }
import ./figures { ratio_text }
import ./layout { Field }

pub view PestList(lists: Lists) {
  var is_adding = false

  <h2>"Pests"</h2>
  <p><button on.click={@is_adding = true}>"Add a pest"</button></p>
  if @is_adding {
    <NewPestDialog predators={lists.predators} on.close={@is_adding = false}/>
  }
  <ul class="list pest-list">
    for id, pest in lists.pests key id {
      <PestRow id={id} pest={pest} predator={lists.predators[pest.predator_id].name}/>
    }
  </ul>
}

view NewPestDialog(predators: List<Predator>, on.close) {
  var choice = ""
  live has_new_predator = @choice == "new"

  <dialog.Dialog aria-label="A new pest" on.close={on.close()}>
    <h2>"A new pest"</h2>
    // allow(unchecked-edit): this only adds, and no field starts from a saved value.
    <form
      on.submit={
        _ = await Server.insects.add_pest(form)
        on.close()
      }
    >
      <Field label="Pest's name" name="name" placeholder="Such as spider mites" required autofocus/>
      <RatioField name="ratio"/>
      <input
        type="hidden"
        name="eaten_by"
        value={if @has_new_predator { "new" } else { "listed" }}
      />
      <div>
        <label>
          "Eaten by"
          <select name="eaten_by.listed" value={edit @choice} required>
            <option value="">"Choose a predator"</option>
            for id, predator in predators key id { <option value="{id}">{predator.name}</option> }
            <option value="new">"A new predator…"</option>
          </select>
        </label>
        <small class="hint">"This can't be changed later."</small>
      </div>
      if @has_new_predator {
        <Field
          label="Predator's name"
          name="eaten_by.new.name"
          placeholder="Such as Phytoseiulus"
          required
        />
        <WaitField name="eaten_by.new.waiting_days"/>
      }
      <footer>
        <button type="button" on.click={on.close()}>"Cancel"</button>
        <button class="primary">"Add pest"</button>
      </footer>
    </form>
  </dialog.Dialog>
}

view PestRow(id: Int, pest: Pest, predator: Str) {
  live decision = calls.deciding_on(pest)
  var is_editing = false

  <li tabindex="-1">
    if @is_editing {
      <PestForm id={id} pest={pest} on.close={@is_editing = false}/>
    } else {
      verb = if pest.is_retired { "Bring back" } else { "Retire" }
      <div>
        <span>{pest.name}</span>
        if pest.is_retired { <small>"Retired"</small> }
        <small>"Eaten by {predator}, with up to {ratio_text(pest.ratio)} per predator"</small>
      </div>
      <button
        class="ghost small"
        aria-label="Edit the pest {pest.name}"
        on.click={@is_editing = true}
      >
        "Edit"
      </button>
      <button
        class="ghost small"
        aria-label="{verb} the pest {pest.name}"
        on.click={await Server.insects.set_retired(id, @decision.seen, not pest.is_retired)}
      >
        {verb}
      </button>
    }
  </li>
}

view PestForm(id: Int, pest: Pest, on.close) {
  var draft = Draft.of(PestDetails { name: pest.name, ratio: pest.ratio })

  <form
    edits={edit @draft}
    key={id}
    on.submit={
      await Server.insects.change_pest(id, form)
      on.close()
    }
  >
    <Field label="Pest's name" value={edit @draft.name} required autofocus/>
    <RatioField value={edit @draft.ratio}/>
    <footer>
      <button type="button" on.click={on.close()}>"Cancel"</button>
      <button class="primary">"Save pest"</button>
    </footer>
  </form>
}

pub view PredatorList(lists: Lists) {
  <h2>"Predators"</h2>
  <ul class="list predator-list">
    for id, predator in lists.predators key id {
      <PredatorRow id={id} predator={predator} is_in_use={lists.has_predator_in_use(id)}/>
    }
  </ul>
}

view PredatorRow(id: Int, predator: Predator, is_in_use: Bool) {
  var is_editing = false

  <li tabindex="-1">
    if @is_editing {
      <PredatorForm id={id} predator={predator} on.close={@is_editing = false}/>
    } else {
      <div>
        <span>{predator.name}</span>
        if not is_in_use { <small>"Not in use"</small> }
        <small>"Wait {predator.waiting_days.with_noun("day", "days")} after a release"</small>
      </div>
      <button
        class="ghost small"
        aria-label="Edit the predator {predator.name}"
        on.click={@is_editing = true}
      >
        "Edit"
      </button>
    }
  </li>
}

view PredatorForm(id: Int, predator: Predator, on.close) {
  var draft = Draft.of(predator)

  <form
    edits={edit @draft}
    key={id}
    on.submit={
      await Server.insects.change_predator(id, form)
      on.close()
    }
  >
    <Field label="Predator's name" value={edit @draft.name} required autofocus/>
    <WaitField value={edit @draft.waiting_days}/>
    <footer>
      <button type="button" on.click={on.close()}>"Cancel"</button>
      <button class="primary">"Save predator"</button>
    </footer>
  </form>
}

view RatioField(...Field) {
  <Field
    label="Acceptable pests per predator"
    hint="With more than this, a bay has too few of the predator."
    inputmode="decimal"
    required
    ...
  />
}

view WaitField(...Field) {
  <Field
    label="Days to wait after a release"
    hint="The predator isn't recommended for a bay again until it has had this long."
    inputmode="numeric"
    required
    ...
  />
}
