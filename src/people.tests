import tasks
import test_tabs { css, open_tab }
import server/scenarios { TestClient, anonymous, checkpoint, kill, start, wait }
import ./main { play }
import ./reset
import ./roles { Role }
import ./helpers/accounts {
  change_own_name, email_of, everyones_names, follow_link, grower, id_of, invited, mailed_code,
  seen_as, send_invitation, signed_in, worker,
}
import ./helpers/counting { history_of, release }
import ./helpers/fixtures { troubled_bay }

test "a grower invites another, demotes them, and disables them" with scenarios, test_tabs {
  play(() => {
    (office, since) = (grower().open_tab("/account"), checkpoint())
    office.click("People")
    office.type("Their name", "ann")
    office.type("Their email", "ann@example.com")
    office.type("Their role", "grower")
    office.click("Invite")
    follow_link(mailed_code("ann", since))

    ann = signed_in("ann")
    expect ann.send(Server.people.list()).size == 2
    office.click("Make ann@example.com a worker")
    expect ann.send(Server.people.list()) fails e and e.kind is :forbidden
    office.click("Disable ann@example.com")
    expect ann.send(Server.people.list()) fails e and e.kind is :signed_out
  })
}

test "a worker can't invite, delete or disable anyone, or give a role" with scenarios {
  play(() => {
    ((ann, _), _) = (invited("ann"), invited("bo"))
    inviting = Server.people.invite("cy", "cy@example.com", each(Role.worker, Role.grower))
    expect ann.send(inviting) fails e and e.kind is :forbidden
    for person in grower().send(Server.people.list()) {
      seen = Seen.of(person.standing)
      expect ann.send(Server.people.withdraw(person.id, seen)) fails e and e.kind is :forbidden
      expect ann.send(Server.people.set_role(person.id, seen, :grower)) fails e
        and e.kind is :forbidden
      expect ann.send(Server.people.set_disabled(person.id, seen, true)) fails e
        and e.kind is :forbidden
    }
  })
}

test "a grower can disable another, even the first, but not themselves" with scenarios {
  play(() => {
    ((ann, ann_id), first) = (invited("ann", :grower), grower())
    _ = ann.send(Server.people.set_disabled(id_of(ann, "grower"), seen_as(:grower), true))
    expect first.send(Server.people.list()) fails e and e.kind is :signed_out
    expect ann.send(Server.people.set_disabled(ann_id, seen_as(:grower), true)) fails e
      and e.kind is :forbidden
  })
}

test "someone who was seen as a worker isn't let back in as a grower" with scenarios, test_tabs {
  play(() => {
    (boss, (deputy, _), (_, ann_id)) = (grower(), invited("di", :grower), invited("ann"))
    (office, other_office) = (boss.open_tab("/people"), deputy.open_tab("/people"))
    office.click("Disable ann@example.com")
    other_office.reload()
    office.set_network(:late_request(5s))
    office.click("Enable ann@example.com")
    other_office.click("Make ann@example.com a grower")
    wait(20s)
    ann = boss.send(Server.people.list()).first_where(it => it.id == ann_id) else never
    expect ann.standing == Standing { role: :grower, is_disabled: true }
  })
}

test "no button acts on an account that another grower has just changed" with scenarios, test_tabs {
  play(() => {
    (boss, (deputy, _)) = (grower(), invited("di", :grower))
    boss.send(Server.people.invite("Ann", "ann@example.com", :worker))
    (office, other_office) = (boss.open_tab("/people"), deputy.open_tab("/people"))
    buttons = "li:last-child button"
    expect office.texts(css(buttons)) == ["Make a grower", "Disable", "Delete"]

    office.set_network(:late_request(5s))
    office.click(css(buttons, text: each("Make a grower", "Disable", "Delete")))
    other_office.click(css(buttons, text: each("Make a grower", "Disable")))
    decided = deputy.send(Server.people.list())
    wait(20s)
    expect deputy.send(Server.people.list()) == decided
  })
}

test "nobody avoids being disabled by changing their name" with scenarios, test_tabs {
  play(() => {
    (ann, _) = invited("ann")
    office = grower().open_tab("/people")
    office.set_network(:late_request(5s))
    office.click("Disable ann@example.com")
    _ = ann.send(Server.account.rename(calls.Edit.of("ann", "amy")))
    wait(20s)
    expect ann.send(Server.account.me()) fails e and e.kind is :signed_out
  })
}

test "someone who has left keeps their counts and releases, with their name" with scenarios {
  play(() => {
    (boss, (di, di_id)) = (grower(), invited("di", :grower))
    bay_id = troubled_bay(di)
    release(di, bay_id, "2027-03-01")
    _ = boss.send(Server.people.set_disabled(di_id, seen_as(:grower), true))
    seen = Seen.of(Standing { role: :grower, is_disabled: true })
    expect boss.send(Server.people.withdraw(di_id, seen)) fails e and e.code == "in_use"

    history = history_of(boss, bay_id)
    expect history.counts.map(count => count.author) == ["di", "di"]
    expect history.bay.status is :waiting
  })
}

test "a withdrawn invitation lets nobody in" with scenarios {
  play(() => {
    boss = grower()
    code = send_invitation(boss, "Ann")
    boss.send(Server.people.withdraw(id_of(boss, "ann"), seen_as(:worker)))
    expect follow_link(code) fails _
    expect boss.send(Server.people.list()).map(person => person.name) == ["Grower"]
  })
}

const dead_link = "This link has been used or has expired."

test "a second invitation replaces the first's link, name and role" with scenarios {
  play(() => {
    (boss, ann) = (grower(), worker("Ann"))
    (first, since) = (send_invitation(boss, "Ivy"), checkpoint())
    boss.send(Server.people.invite("Ivy B", email_of("Ivy"), :grower))
    second = mailed_code("Ivy", since)
    expect follow_link(first) fails e and e.message == dead_link
    follow_link(second)
    expect signed_in("Ivy").send(Server.account.me())
      == account.Me { name: "Ivy B", is_grower: true }
    change_own_name(ann, "Ivy")
    expect everyones_names(boss) == ["Grower", "Ivy", "Ivy B"]
  })
}

test "an invitation's link lasts a week, and the person stays listed after that" with scenarios {
  play(() => {
    boss = grower()
    (prompt, late) = (send_invitation(boss, "Jo"), send_invitation(boss, "Kim"))
    wait(6 * 24h)
    follow_link(prompt)
    expect signed_in("Jo").send(Server.account.me()).name == "Jo"
    wait(2 * 24h)
    expect follow_link(late) fails e and e.message == dead_link
    expect everyones_names(boss) == ["Grower", "Jo", "Kim"]
  })
}

test "of two growers who remove each other at once, one is left" with scenarios {
  play(() => {
    (first, (ann, ann_id)) = (grower(), invited("ann", :grower))
    (growers, others) = ([first, ann], [ann_id, id_of(first, "grower")])
    is_demotion = each(true, false)
    replies = simulate(only: [], () => tasks.map_index(2, i => {
      if is_demotion {
        growers[i].post_call(Server.people.set_role(others[i], seen_as(:grower), :worker))
      } else {
        growers[i].post_call(Server.people.set_disabled(others[i], seen_as(:grower), true))
      }
    }))

    expect replies.count(reply => reply.status() == 200) == 1
    expect growers.count(who => who.post_call(Server.people.list()).status() == 200) == 1
  })
}

// ## Invitations from someone who is no longer a grower

test "a grower's unaccepted invitations go when they're disabled or made a worker"
    with scenarios, test_tabs {
  play(() => {
    (boss, (gus, _)) = (grower(), invited("Gus", :grower))
    from_gus = [
      send_invitation(gus, "Ivy", :grower),
      send_invitation(gus, "Jo"),
      send_invitation(gus, "Kim"),
    ]
    follow_link(send_invitation(gus, "Lee"))
    kept = [send_invitation(boss, "Max"), send_invitation(boss, "Kim")]
    kill()
    start([])

    office = boss.open_tab("/people")
    office.click("Disable lee@example.com")
    office.click("Enable lee@example.com")
    expect everyones_names(boss).size == 7 and office.count(css(".toast")) == 0

    (removal, undoing) = each(
      ("Disable gus@example.com", "Enable gus@example.com"),
      ("Make gus@example.com a worker", "Make gus@example.com a grower"),
    )
    office.set_network(each(:ok, :lost_reply(1)))
    office.click(removal)
    wait(1m)
    for code in from_gus { expect follow_link(code) fails e and e.code == "bad-link" }
    expect office.is_visible("The invitations for Ivy and Jo were deleted.")
    office.click(undoing)
    expect everyones_names(boss) == ["Grower", "Gus", "Kim", "Lee", "Max"]

    office.close()
    wait(1h)  // A link that's only minutes old wouldn't be sent again in any case.
    since = checkpoint()
    for name in ["ivy", "jo"] {
      anonymous().send(Server.reset.send_link("{name}@example.com"))
    }

    wait(1m)
    expect since.outgoing_calls("MAIL").is_empty()

    for code in kept { follow_link(code) }
    for name in ["Ivy", "Jo"] { follow_link(send_invitation(boss, name)) }
    for name in ["Ivy", "Jo", "Kim", "Lee", "Max"] {
      expect signed_in(name).send(Server.account.me()) == account.Me { name, is_grower: false }
    }
  })
}

test "the grower is told of a single invitation, even one that was disabled"
    with scenarios, test_tabs {
  play(() => {
    (boss, (gus, _)) = (grower(), invited("Gus", :grower))
    _ = send_invitation(gus, "Ivy", :grower)
    office = boss.open_tab("/people")
    for name in ["ivy", "gus"] { office.click("Disable {name}@example.com") }
    expect office.is_visible("The invitation for Ivy was deleted.")
    expect everyones_names(boss) == ["Grower", "Gus"]
  })
}

type Someone = gus | ivy | jo

// `by` is the first grower if it's none, or if that person can't sign in as a grower just then.
type AccountStep =
  | invite(by: Someone?, Someone, Role)
  | accept(Someone)
  | set_role(Someone, Role)
  | set_disabled(Someone, Bool)
  | withdraw(Someone)
  | restart

type AccountSteps = List<AccountStep> where it.size <= 12

// `sender` is none once they've accepted.
data ModelAccount { standing: Standing, sender: Text?, code: Text = "" }

fn ModelAccount.may_invite(self) -> Bool {
  @sender is none and @standing == Standing { role: :grower, is_disabled: false }
}

// Takes a step on the server and in the model, unless it doesn't apply.
fn take_step(boss: TestClient, edit model: Map<Text, ModelAccount>, step: AccountStep) {
  match step {
    :invite(by, whom, role) => {
      if model.get(whom.name) is some(was) and (was.sender is none or was.standing.is_disabled) {
        return
      }

      sender = if by is some(it) and model.get(it.name)?.may_invite() == true {
        it.name
      } else {
        "grower"
      }

      code = send_invitation(signed_in(sender), whom.name, role)
      model[whom.name] = ModelAccount {
        standing: Standing { role, is_disabled: false },
        sender,
        code,
      }
    }
    :accept(whom) => if edit model.get(whom.name) is some(it) and not it.code.is_empty() {
      follow_link(it.code)
      (it.sender, it.code) = (none, "")
    }
    :set_role(whom, role) => if edit model.get(whom.name) is some(it) {
      _ = boss.post_call(Server.people.set_role(id_of(boss, whom.name), Seen.of(it.standing), role))
      it.standing.role = role
    }
    :set_disabled(whom, is_disabled) => if edit model.get(whom.name) is some(it) {
      id = id_of(boss, whom.name)
      _ = boss.post_call(Server.people.set_disabled(id, Seen.of(it.standing), is_disabled))
      it.standing.is_disabled = is_disabled
      if is_disabled { it.code = "" }  // That ends their link.
    }
    :withdraw(whom) => if model.get(whom.name) is some(it) and it.sender is not none {
      boss.send(Server.people.withdraw(id_of(boss, whom.name), Seen.of(it.standing)))
      _ = model.swap_remove(whom.name)
    }
    :restart => {
      kill()
      start([])
    }
  }
}

test "an invitation stands for just as long as its last sender could send it again" (
  steps: AccountSteps,
  is_demotion: Bool,
) with scenarios {
  set_time_limit(2m)
  play(() => {
    boss = grower()
    var model = Map<Text, ModelAccount>()
    opening: List<AccountStep> = [
      :invite(none, :gus, :grower), :accept(:gus), :invite(:gus, :ivy, :grower),
    ]
    ending: List<AccountStep> = [
      if is_demotion { :set_role(:gus, :worker) } else { :set_disabled(:gus, true) },
      :accept(:ivy),
      :accept(:jo),
    ]
    for step in opening + steps + ending {
      take_step(boss, edit model, step)
      for name, account in copy model {
        if account.sender is some(sender) and model.get(sender)?.may_invite() == false {
          if not account.code.is_empty() { expect follow_link(account.code) fails _ }
          _ = model.swap_remove(name)
        }
      }

      listed = boss.send(Server.people.list()).filter(person => person.may_change)
      expect listed.map(it => it.name).sorted() == model.keys().sorted()
      for person in listed {
        account = model.get(person.name) else never
        expect (person.standing, person.is_invited)
          == (account.standing, account.sender is not none)
      }
    }
  })
}

test "an invitation that's sent as its sender is removed doesn't outlast them" with scenarios {
  play(() => {
    (boss, (gus, gus_id), is_demotion) = (grower(), invited("Gus", :grower), each(true, false))
    statuses = simulate(only: [], () => tasks.map_index(2, i => {
      if i == 0 {
        gus.post_call(Server.people.invite("Ivy", "ivy@example.com", :grower)).status()
      } else if is_demotion {
        boss.post_call(Server.people.set_role(gus_id, seen_as(:grower), :worker)).status()
      } else {
        boss.post_call(Server.people.set_disabled(gus_id, seen_as(:grower), true)).status()
      }
    }))

    expect statuses[1] == 200 and everyones_names(boss) == ["Grower", "Gus"]
  })
}
