// The grower's list of accounts. For anyone else the query is refused, and they get the error page.
import avatar { Avatar }
import calls
import locale
import widgets/toasts
import ../../src/people { Person }
import ../../src/roles { Role }
import ./layout { Field, Shell }

view PeopleScreen() at "/people" in Shell {
  live everyone = await Server.people.list()

  <title>"People"</title>
  <h1>"People"</h1>
  <div class="columns spaced">
    <section class="wide">
      <h2>"In the greenhouse"</h2>
      <ul class="list">
        for person in @everyone { <PersonRow person={person}/> }
      </ul>
    </section>
    <section><h2>"Invite someone"</h2><InvitationForm/></section>
  </div>
}

view InvitationForm() {
  <form
    on.submit={
      await Server.people.invite(form)
      form.reset()
      toasts.show("The invitation is on its way.", kind: :success)
    }
  >
    <Field label="Their name" name="name" required autocomplete="off"/>
    <Field label="Their email" name="email" type="email" required autocomplete="off"/>
    <label>
      "Their role"
      <select name="role">
        for role in Role.all key role {
          <option value={role}>{role.name}</option>
        }
      </select>
    </label>
    <p class="muted">"A grower can do all that you can, and can demote or disable you."</p>
    <button class="primary">"Invite"</button>
  </form>
}

// The notice stays until it's dismissed, since the grower may want to invite some of them again.
fn tell_deleted(names: [Text]) {
  match names {
    [] => {}
    [name] => toasts.show("The invitation for {name} was deleted.", duration: 0s)
    else => toasts.show("The invitations for {locale.list(names)} were deleted.", duration: 0s)
  }
}

view PersonRow(person: Person) {
  live decision = calls.deciding_on(person.standing)

  <li tabindex="-1">
    <Avatar name={person.name}/>
    <div>
      {person.name}
      <small>
        "{person.email} · {person.standing.role.name}"
        if person.is_invited { ", invited" }
        if person.standing.is_disabled { ", disabled" }
      </small>
    </div>
    if person.may_change {
      for role in Role.all.filter(it => it != person.standing.role) key role {
        <button
          class="ghost small"
          aria-label="Make {person.email} a {role.name}"
          on.click={tell_deleted(await Server.people.set_role(person.id, @decision.seen, role))}
        >
          "Make a {role.name}"
        </button>
      }
      verb = if person.standing.is_disabled { "Enable" } else { "Disable" }
      <button
        class="ghost small"
        aria-label="{verb} {person.email}"
        on.click={
          is_disabled = not person.standing.is_disabled
          tell_deleted(await Server.people.set_disabled(person.id, @decision.seen, is_disabled))
        }
      >
        {verb}
      </button>
      if person.is_invited {
        <button
          class="ghost small"
          aria-label="Delete {person.email}"
          on.click={await Server.people.withdraw(person.id, @decision.seen)}
        >
          "Delete"
        </button>
      }
    }
  </li>
}
