// Where the grower lists the bays and the insects, and sets the limits. A worker gets the error
// page.
import editing { Draft }
import locale
import widgets/combobox
import widgets/toasts
import ../../src/bays
import ../../src/greenhouse { Settings }
import ../../src/insects
import ./bay_list { BayList }
import ./insect_lists { PestList, PredatorList }
import ./layout { Field, Shell }

view SettingsScreen() at "/settings" in Shell {
  live settings = await Server.greenhouse.settings()
  live bays = await Server.bays.list()
  live lists = await Server.insects.lists()

  <title>"Settings"</title>
  <h1>"Settings"</h1>
  <div class="columns spaced">
    <section><PestList lists={@lists}/></section>
    <section><PredatorList lists={@lists}/></section>
  </div>
  <div class="columns spaced">
    <section><BayList bays={@bays}/></section>
    <section><SettingsForm settings={@settings}/></section>
  </div>
}

view SettingsForm(settings: Settings) {
  var draft = Draft.of(settings)

  <h2>"Counting"</h2>
  <form
    edits={edit @draft}
    key={1}
    on.submit={
      await Server.greenhouse.change_settings(form)
      toasts.show("Settings saved.", kind: :success)
    }
  >
    <Field
      label="Fewest leaves in a week"
      hint="With fewer than this, a pest's week in a bay is thin. It can warn, but the advice doesn't go by it."
      inputmode="numeric"
      value={edit @draft.min_leaves}
      required
    />
    <ZoneField zone={edit @draft.zone}/>
    <footer><button class="primary">"Save settings"</button></footer>
  </form>
}

view ZoneField(edit zone: Draft<Text>) {
  live matches = Server.greenhouse.zones(@zone.text())

  <div>
    <label>
      "Time zone"
      <combobox.Combobox
        aria-label="Time zone"
        text={@zone.text()}
        options={@matches else []}
        form-part={edit @zone}
        on.input={@zone.set(value)}
        on.pick={@zone.set(value)}
      >
        view row(name) { {name} }
      </combobox.Combobox>
    </label>
    <small class="hint">
      "Days and weeks begin at midnight there. "
      if locale.zone_name() is some(here) and here != @zone.text() {
        <button type="button" class="link" on.click={@zone.set(here)}>"Use {here}"</button>
      }
    </small>
  </div>
}
