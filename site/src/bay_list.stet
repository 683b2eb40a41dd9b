// Where the grower lists, renames and retires bays.
import calls
import editing { Draft }
import ../../src/bays { ListedBay }

pub view BayList(bays: List<ListedBay>) {
  <h2>"Bays"</h2>
  <NewBayForm/>
  if bays.is_empty() { <p class="empty">"There are no bays yet."</p> }
  <ul class="list bay-list">
    for bay in bays { <BayRow bay={bay}/> }
  </ul>
}

view NewBayForm() {
  <form
    class="row"
    on.submit={
      _ = await Server.bays.add(form)
      form.reset()
    }
  >
    <div><input name="name" aria-label="New bay" placeholder="Such as Bay 1" required/></div>
    <button>"Add bay"</button>
  </form>
}

view BayRow(bay: ListedBay) {
  live decision = calls.deciding_on(bay)
  var is_renaming = false

  <li tabindex="-1">
    if @is_renaming {
      <RenameForm bay={bay} on.close={@is_renaming = false}/>
    } else {
      verb = if bay.is_retired { "Bring back" } else { "Retire" }
      <div>
        <a href="/bays/{bay.id}">{bay.name}</a>
        if bay.is_retired { <small>"Retired"</small> }
      </div>
      <button class="ghost small" aria-label="Rename {bay.name}" on.click={@is_renaming = true}>
        "Rename"
      </button>
      <button
        class="ghost small"
        aria-label="{verb} {bay.name}"
        on.click={await Server.bays.set_retired(@decision.seen, not bay.is_retired)}
      >
        {verb}
      </button>
    }
  </li>
}

view RenameForm(bay: ListedBay, on.close) {
  var draft = Draft.of(bay.name)

  <form
    class="row"
    edits={edit @draft}
    key={bay.id}
    on.submit={
      await Server.bays.rename(bay.id, form)
      on.close()
    }
  >
    <div><input aria-label="Name" value={edit @draft} required autofocus/></div>
    <button class="primary">"Save name"</button>
    <button type="button" on.click={on.close()}>"Cancel"</button>
  </form>
}
