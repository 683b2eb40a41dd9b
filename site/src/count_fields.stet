// The fields of a count, for reporting one or correcting one.
import editing { Draft }
import icons { Icon }
import ../../share/reports { Insects, Leaves, Report }
import ../../src/counts { Round }
import ./layout { Field }

pub view CountFields(edit draft: Draft<Report>, round: Round) {
  <div class="pair">
    <div>
      <label>
        "Bay"
        <select value={edit @draft.bay_id} required>
          <option value="">"Choose a bay"</option>
          for stop in round.stops { <option value={stop.bay_id}>{stop.name}</option> }
        </select>
      </label>
    </div>
    <Field label="Day" type="date" max={round.today} value={edit @draft.day} required/>
  </div>
  <Tally
    label="Leaves examined"
    noun="leaf"
    value={edit @draft.leaves}
    on.step={
      if Leaves.of((@draft.leaves.value() else 0) + value) is some(next) { @draft.leaves.set(next) }
    }
  />
  <Tally
    label="Pests found"
    noun="pest"
    species={round.pest}
    value={edit @draft.pests}
    on.step={@draft.pests.set(stepped(@draft.pests.value(), value))}
  />
  <Tally
    label="Predators found"
    noun="predator"
    species={round.predator}
    value={edit @draft.predators}
    on.step={@draft.predators.set(stepped(@draft.predators.value(), value))}
  />
  <Field
    label="Note (optional)"
    placeholder="Such as a hot spot by the door"
    value={edit @draft.note}
  />
}

fn stepped(current: Insects?, step: Int) -> Insects {
  from = current else 0
  Insects.of(from + step) else from
}

// A number with big buttons, so that it can be tallied with one thumb while the other hand turns
// leaves.
view Tally(label: Str, noun: Literal, species: Str = "", on.step: Int, ...input) {
  <div class="tally">
    <div>
      <label for="tally-{noun}">{label}</label>
      if not species.is_blank() { <small class="muted">{species}</small> }
    </div>
    <button type="button" aria-label="One {noun} less" on.click={on.step(-1)}>
      <Icon name={icons.minus}/>
    </button>
    <input id="tally-{noun}" inputmode="numeric" autocomplete="off" required .../>
    <button type="button" aria-label="One {noun} more" on.click={on.step(1)}>
      <Icon name={icons.plus}/>
    </button>
  </div>
}
