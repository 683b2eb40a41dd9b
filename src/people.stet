// What a grower does to other people's accounts, including other growers'. Nobody can change their
// own, so a grower is always left.
//
// Nothing here sets a password or an address, since whoever can do that can sign in as anyone, and
// read what's private to them. People choose their own passwords, by a link that's mailed to them.
import calls { Seen }
import server/backend { After, Staff, Tx }
import server/members
import server/password_reset
import ./account
import ./account { UserName }
import ./account_mail
import ./roles
import ./roles { Role }
import ./state { database, State }

// If the role went to whoever came first, a stranger could take over a new server. If no grower
// can sign in, a new ADMIN_EMAIL adds another, who can then disable the old ones.
pub fn add_first_grower() {
  members.add_admin_from_env_with(
    "ADMIN_EMAIL",
    "ADMIN_PASSWORD",
    database,
    Role.grower.rank(),
    (draft, grower) => {
      draft.state.names.insert(grower.id, growers_name(draft.state, grower.id))
    },
  )
}

// The first of "Grower", "Grower 2" and so on that's free, so that no name can keep them out.
fn growers_name(db: State, id: Str) -> UserName {
  claim account.is_name_free(db, id, result)

  var name: UserName = "Grower", number = 1
  while not account.is_name_free(db, id, name) {
    number += 1
    name = "Grower {number}"
  }

  name
}

// What a grower goes by when they change an account. It has nothing that its owner can change, or
// someone could avoid being disabled by renaming themselves over and over.
pub data Standing { role: Role, is_disabled: Bool }

fn Standing.new(member: members.Member) -> Standing {
  Standing { role: roles.with_rank(member.role), is_disabled: member.disabled }
}

pub data Person {
  key id: Text,
  name: Text,
  email: Text,
  standing: Standing,
  is_invited: Bool,
  may_change: Bool,
}

export query list(staff: Staff) -> List<Person> {
  database.members().list().items.map(member => Person {
    id: member.id,
    name: account.name_of(database.state(), member.id),
    email: member.name,
    standing: Standing(member),
    is_invited: member.invited,
    may_change: member.id != staff.id,
  })
}

// Adds a member, and mails them a link. Until they've used it, inviting them again sends a new one.
// Checking the mail settings needs a port, which a transaction can't use. So this returns `After`,
// and Invitation's `save` is the transaction.
export mutation invite(_: Staff, name: UserName, email: Text, role: Role) -> After<Invitation, ()> {
  account_mail.check_can_send()
  After(Invitation { name, email, role })
}

data Invitation { name: UserName, email: Text, role: Role }

Invitation is backend.Change {
  fn save(self, staff: Staff, edit db: State, edit tx: Tx) {
    member = password_reset.invite(edit tx, @email, members.as_staff(staff), database)
    members.set_role(edit tx, member.id, @role.rank(), members.as_staff(staff), database)
    account.set_name(edit db, member.id, @name)
    db.senders.put(member.id, tx.user_id)
  }
}

export mutation withdraw(
  staff: Staff,
  edit db: State,
  edit tx: Tx,
  id: Text,
  seen: Seen<Standing>,
) {
  _ = member_as_seen(tx, id, seen)
  delete_invitation(staff, edit db, edit tx, id)
}

// Returns the names of those whose invitations were deleted.
export mutation set_role(
  staff: Staff,
  edit db: State,
  edit tx: Tx,
  id: Text,
  seen: Seen<Standing>,
  role: Role,
) -> List<Text> {
  was = member_as_seen(tx, id, seen)
  members.set_role(edit tx, id, role.rank(), members.as_staff(staff), database)
  if role is :grower { return [] }
  delete_invitations_from(staff, edit db, edit tx, was)
}

// For someone who has left. They're signed out and can't sign in, and their rows stay. Returns the
// names of those whose invitations were deleted.
export mutation set_disabled(
  staff: Staff,
  edit db: State,
  edit tx: Tx,
  id: Text,
  seen: Seen<Standing>,
  is_disabled: Bool,
) -> List<Text> {
  was = member_as_seen(tx, id, seen)
  if not is_disabled {
    members.enable(edit tx, id, members.as_staff(staff), database)
    return []
  }

  members.disable(edit tx, id, members.as_staff(staff), database)
  delete_invitations_from(staff, edit db, edit tx, was)
}

fn member_as_seen(tx: Tx, id: Str, seen: Seen<Standing>) -> members.Member {
  member = tx.members.get(id) else fail calls.not_found("That invitation has been deleted.")
  seen.check_unchanged(Standing(member))
  member
}

// Deletes each invitation that may be theirs, which includes any whose sender is unknown, and
// returns the names that those were for.
fn delete_invitations_from(
  staff: Staff,
  edit db: State,
  edit tx: Tx,
  sender: members.Member,
) -> List<Text> {
  if sender.invited or roles.with_rank(sender.role) is not :grower { return [] }

  var names = List<Text>()
  for member in tx.members.list().items {
    if not member.invited { continue }
    if db.senders.get(member.id) is some(sender_id) and sender_id != sender.id { continue }
    names.push(account.name_of(db, member.id))
    delete_invitation(staff, edit db, edit tx, member.id)
  }

  names
}

// Removes someone who hasn't accepted, which ends their link and frees their name and address.
fn delete_invitation(staff: Staff, edit db: State, edit tx: Tx, id: Str) {
  members.withdraw_invitation(edit tx, id, members.as_staff(staff), database)
  db.names.remove(id)
  db.senders.remove(id)
}
