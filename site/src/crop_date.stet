// Says when a bay's current crop began, and lets the grower set, change or clear that.
import calls
import editing { Draft }
import icons { Icon }
import locale
import time { Date }
import widgets/dialog
import ../../src/progress { BayProgress }
import ../../src/crops

pub view CropDate(bay: BayProgress, began: Date?, today: Date, is_grower: Bool) {
  live decision = calls.deciding_on(began)
  live may_begin = is_grower and bay.status is not :retired
  var is_open = false

  if began is not none or @may_begin {
    <div class="row crop">
      if began is some(monday) {
        <span><Icon name={icons.sprout}/>"This crop began on Monday, {locale.date(monday)}."</span>
      }
      if @may_begin {
        <button class="small" on.click={@is_open = true}>
          if began is none { "Say when this crop began" } else { "Change the date" }
        </button>
      }
      if is_grower and began is not none {
        <button
          class="small"
          on.click={
            detail = "The advice will go by all of this bay's counts and releases again."
            if await dialog.confirm(
              "Clear the date that this crop began?",
              detail,
              accept: "Clear date",
            ) {
              await Server.crops.clear(bay.id, @decision.seen)
            }
          }
        >
          "Clear the date"
        </button>
      }
    </div>
  }
  if @is_open {
    <CropDialog bay={bay} began={began} today={today} on.close={@is_open = false}/>
  }
}

view CropDialog(bay: BayProgress, began: Date?, today: Date, on.close) {
  var draft = Draft.of(began).preset((edit new) => if began is none { new.set(today) })

  <dialog.Dialog aria-label="The crop in {bay.name}" on.close={on.close()}>
    <h2>"The crop in {bay.name}"</h2>
    <form
      edits={edit @draft}
      key={bay.id}
      on.submit={
        await Server.crops.begin(bay.id, form)
        on.close()
      }
    >
      <div>
        <label>
          "Day it began" <input type="date" value={edit @draft} max={today} required autofocus/>
        </label>
        <small class="hint">
          "The crop begins on the Monday of that week, so that no week is split."
        </small>
      </div>
      <p class="muted">
        "The advice starts afresh from that Monday. Earlier counts and releases are kept, and a release's waiting period still runs its course."
      </p>
      <footer>
        <button type="button" on.click={on.close()}>"Cancel"</button>
        <button class="primary">"Save date"</button>
      </footer>
    </form>
  </dialog.Dialog>
}
