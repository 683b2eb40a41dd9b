// The grower's button for recording a release in a bay, and the form that it opens.
import calls
import time { Date }
import widgets/dialog
import widgets/toasts
import ../../share/lists { Lists }
import ../../src/progress { BayProgress }
import ../../src/releases
import ./layout { Field }
import ./wording

pub view RecordRelease(bay: BayProgress, lists: Lists, today: Date, is_small: Bool = false) {
  live decision = calls.deciding_on(bay.target)
  live in_use = lists.predators_in_use()
  var is_open = false

  // This is set as the form opens, so that someone's count can't change it unnoticed.
  var predator_id: Int? = none

  <button
    class.primary={bay.status is :needs_release}
    class.small={is_small}
    aria-label="Record a release in {bay.name}"
    on.click={
      @predator_id = only(if bay.recommended.is_empty() { @in_use } else { bay.recommended })
      @is_open = true
    }
  >
    "Record a release"
  </button>
  if @is_open {
    <dialog.Dialog aria-label="A release in {bay.name}" on.close={@is_open = false}>
      <h2>"A release in {bay.name}"</h2>
      <form
        on.submit={
          await Server.releases.record(@decision.seen, form)
          @is_open = false
          toasts.show("The release in {bay.name} is recorded.", kind: :success)
        }
      >
        <div>
          <label>
            "Predator"
            <select name="predator_id" value={edit @predator_id} required>
              <option value="">"Choose a predator"</option>
              // One that was chosen stays if it goes out of use, so that the server can say why.
              for id, predator in lists.predators key id {
                if @in_use.has(id) or id == @predator_id {
                  <option value="{id}">{predator.name}</option>
                }
              }
            </select>
          </label>
        </div>
        // A predator's pests all have the same releases and the same wait.
        if bay.pests.first_where(pest => pest.predator_id == @predator_id) is some(pest) {
          <p class={if pest.advice.days_to_wait > 0 { "alert warning" } else { "muted" }}>
            {wording.last_release_in_any_crop(pest, today)}
          </p>
        }
        <div class="pair">
          <Field
            label="Predators released"
            name="predators"
            inputmode="numeric"
            required
            autofocus
          />
          <Field label="Day" name="day" type="date" value={today} max={today} required/>
        </div>
        <Field label="Note (optional)" name="note" placeholder="Such as the supplier or the batch"/>
        <footer>
          <button type="button" on.click={@is_open = false}>"Cancel"</button>
          <button class="primary">"Save release"</button>
        </footer>
      </form>
    </dialog.Dialog>
  }
}

fn only(ids: [Int]) -> Int? {
  [id] = ids else return none
  id
}
