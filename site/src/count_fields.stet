// The fields of a count, for reporting one or correcting one.
import editing { Draft }
import icons { Icon }
import ../../share/lists { Lists }
import ../../share/reports { Insects, Leaves, Report, tally }
import ../../src/counts { Round }
import ./layout { Field }

// Gives a draft a blank tally for each listed insect that it lacks.
pub fn add_tallies(edit draft: Draft<Report>, lists: Lists) {
  while draft.pests.size < lists.pests.size { _ = draft.pests.add() }
  while draft.predators.size < lists.predators.size { _ = draft.predators.add() }
}

// `saved` is the count that's being corrected, if one is.
pub view CountFields(edit draft: Draft<Report>, round: Round, saved: read Report? = none) {
  live lists = round.lists

  // A form that has been begun no longer follows its preset, and the grower may add a pest.
  task keep_up {
    run while @draft.pests.size < @lists.pests.size

    await sleep(100ms)  // Any other form catches up by itself, and mustn't be marked as begun.
    add_tallies(edit @draft, @lists)
  }

  <div class="pair">
    <div>
      <label>
        "Bay"
        <select value={edit @draft.bay_id} required>
          <option value="">"Choose a bay"</option>
          for stop in round.stops { <option value={stop.bay_id}>{stop.name}</option> }
        </select>
      </label>
    </div>
    <Field label="Day" type="date" max={round.today} value={edit @draft.day} required/>
  </div>
  <Tally
    label="Leaves examined"
    id="tally-leaves"
    less="One leaf less"
    more="One leaf more"
    value={edit @draft.leaves}
    required
    on.step={
      next = stepped(@draft.leaves.text(), @draft.leaves.value(), value) else return
      if Leaves.of(next) is some(leaves) { @draft.leaves.set(leaves) }
    }
  />
  <p class="muted">
    "Leave an insect blank if you didn't look for it. Enter 0 if you looked and found none."
  </p>
  for predator_id, predator in @lists.predators key predator_id {
    <div class="together">
      for pest_id in @lists.prey_of(predator_id) if pest_id < @draft.pests.size {
        <InsectTally
          name={@lists.pests[pest_id].name}
          id="tally-pest-{pest_id}"
          field={edit @draft.pests[pest_id]}
          saved={tally(saved?.pests else [], pest_id)}
          is_in_use={@lists.has_pest_in_use(pest_id)}
        />
      }
      if predator_id < @draft.predators.size {
        <InsectTally
          name={predator.name}
          id="tally-predator-{predator_id}"
          field={edit @draft.predators[predator_id]}
          saved={tally(saved?.predators else [], predator_id)}
          is_in_use={@lists.has_predator_in_use(predator_id)}
          is_predator
        />
      }
    </div>
  }
  <Field
    label="Note (optional)"
    placeholder="Such as a hot spot by the door"
    value={edit @draft.note}
  />
}

// An insect that's out of use is only drawn if it has a number. A saved one is locked, and one that
// was typed before the insect went out of use stays, so that it can be taken back.
view InsectTally(
  name: Str,
  id: HtmlName,
  edit field: Draft<Insects?>,
  saved: Insects?,
  is_in_use: Bool,
  is_predator: Bool = false,
) {
  is_as_saved = if saved is none { @field.text().is_blank() } else { @field.value() == saved }
  is_locked = is_as_saved and not is_in_use

  if is_locked and saved is none { return }

  <Tally
    label="{name} found"
    hint={
      if not is_in_use { "No longer in use" } else if is_predator { "Predator" } else { "Pest" }
    }
    id={id}
    less="{name}: one less"
    more="{name}: one more"
    is_locked={is_locked}
    value={edit @field}
    on.step={
      next = stepped(@field.text(), @field.value(), value) else return
      if Insects.of(next) is some(insects) { @field.set(insects) }
    }
  />
}

// Returns none if what's typed isn't a valid number, since it may be a tally with a slip in it.
fn stepped(typed: Str, number: Int?, step: Int) -> Int? {
  if typed.is_blank() { return max(step, 0) }
  (try number) + step
}

// A number with big buttons, so that it can be tallied with one thumb while the other hand turns
// leaves.
view Tally(
  label: Str,
  id: HtmlName,
  less: Str,
  more: Str,
  hint: Str = "",
  is_locked: Bool = false,
  on.step: Int,
  ...input,
) {
  <div class="tally">
    <div>
      <label for={id}>{label}</label>
      if not hint.is_empty() { <small class="muted">{hint}</small> }
    </div>
    <button type="button" aria-label={less} disabled={is_locked} on.click={on.step(-1)}>
      <Icon name={icons.minus}/>
    </button>
    <input id={id} inputmode="numeric" autocomplete="off" disabled={is_locked} .../>
    <button type="button" aria-label={more} disabled={is_locked} on.click={on.step(1)}>
      <Icon name={icons.plus}/>
    </button>
  </div>
}
