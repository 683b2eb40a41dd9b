// The fields of a count, for reporting one or correcting one.
import editing { Draft }
import icons { Icon }
import ../../share/reports { Insects, Leaves, Report }
import ../../src/counts { Round }
import ./layout { Field }

pub view CountFields(edit draft: Draft<Report>, round: Round) {
  <div class="pair">
    <div>
      <label>
        "Bay"
        <select value={edit @draft.bay_id} required>
          <option value="">"Choose a bay"</option>
          for stop in round.stops { <option value={stop.bay_id}>{stop.name}</option> }
        </select>
      </label>
    </div>
    <Field label="Day" type="date" max={round.today} value={edit @draft.day} required/>
  </div>
  <Tally
    label="Leaves examined"
    noun="leaf"
    value={edit @draft.leaves}
    on.step={
      next = stepped(@draft.leaves.text(), @draft.leaves.value(), value) else return
      if Leaves.of(next) is some(leaves) { @draft.leaves.set(leaves) }
    }
  />
  <Tally
    label="Pests found"
    noun="pest"
    species={round.pest}
    value={edit @draft.pests}
    on.step={step_insects(edit @draft.pests, value)}
  />
  <Tally
    label="Predators found"
    noun="predator"
    species={round.predator}
    value={edit @draft.predators}
    on.step={step_insects(edit @draft.predators, value)}
  />
  <Field
    label="Note (optional)"
    placeholder="Such as a hot spot by the door"
    value={edit @draft.note}
  />
}

fn step_insects(edit field: Draft<Insects>, step: Int) {
  next = stepped(field.text(), field.value(), step) else return
  if Insects.of(next) is some(insects) { field.set(insects) }
}

// Returns none if what's typed isn't a valid number, since it may be a tally with a slip in it.
fn stepped(typed: Str, number: Int?, step: Int) -> Int? {
  if typed.is_blank() { return max(step, 0) }
  (try number) + step
}

// A number with big buttons, so that it can be tallied with one thumb while the other hand turns
// leaves.
view Tally(label: Str, noun: Literal, species: Str = "", on.step: Int, ...input) {
  <div class="tally">
    <div>
      <label for="tally-{noun}">{label}</label>
      if not species.is_blank() { <small class="muted">{species}</small> }
    </div>
    <button type="button" aria-label="One {noun} less" on.click={on.step(-1)}>
      <Icon name={icons.minus}/>
    </button>
    <input id="tally-{noun}" inputmode="numeric" autocomplete="off" required .../>
    <button type="button" aria-label="One {noun} more" on.click={on.step(1)}>
      <Icon name={icons.plus}/>
    </button>
  </div>
}
