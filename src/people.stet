// What staff and admins do to other people's accounts. Each can change those of a lower rank, and
// admins can also demote or disable each other. Nobody can change their own, so an admin is always
// left. Names have a rule of their own, which is `may_rename`.
//
// Nothing here sets a password or an address, since whoever can do that can sign in as anyone, and
// read what's private to them. People choose their own passwords, by a link that's mailed to them.
import calls { Edit }
import server/backend { After, Staff, Tx }
import server/members
import server/password_reset
import ./account
import ./account { UserName }
import ./account_mail
import ./roles
import ./roles { Role }
import ./spelling
import ./state { database, State }

// If the role went to whoever joined first, a stranger could take over a new server. If no admin
// can sign in, a new ADMIN_EMAIL adds another, who can then disable the old ones.
pub fn add_first_admin() {
  members.add_admin_from_env_with(
    "ADMIN_EMAIL",
    "ADMIN_PASSWORD",
    database,
    Role.admin.rank(),
    (draft, admin) => { draft.state.names.insert(admin.id, "Admin") },
  )
}

pub data Person {
  key id: Text,
  name: UserName,
  has_namesake: Bool,
  email: Text,
  role: Role,
  is_invited: Bool,
  is_disabled: Bool,
  may_change: Bool,
  may_rename: Bool,
}

export query list(staff: Staff) -> List<Person> {
  // Someone has no name if their invitation was withdrawn between these two reads.
  named = database.members()
    .list().items
    .filter_map(member => (member, try database.state().names.get(member.id)))
  var holders = Map<Text, Int>()
  for (_, name) in named { holders.get_or_insert(spelling.key_of(name), 0) += 1 }
  named.map(((member, name)) => Person {
    id: member.id,
    name,
    has_namesake: holders.get(spelling.key_of(name)) != 1,
    email: member.name,
    role: roles.with_rank(member.role),
    is_invited: member.invited,
    is_disabled: member.disabled,
    may_change: member.role < staff.role
      or (member.role == staff.role and staff.role >= Role.admin.rank() and member.id != staff.id),
    may_rename: state.may_rename(staff.role, member.role),
  })
}

// Adds a member, and mails them a link. Until they've used it, inviting them again sends a new one.
// Checking the mail settings needs a port, which a transaction can't use. So this returns `After`,
// and Invitation's `save` is the transaction.
export mutation invite(_: Staff, name: UserName, email: Text, role: Role) -> After<Invitation, ()> {
  account_mail.check_can_send()
  After(Invitation { name, email, role })
}

data Invitation { name: UserName, email: Text, role: Role }

Invitation is backend.Change {
  fn save(self, staff: Staff, edit db: State, edit tx: Tx) {
    if @role is not :firefighter { roles.check_at_least(staff.role, :admin) }
    member = password_reset.invite(edit tx, @email, members.as_staff(staff), database)
    members.set_role(edit tx, member.id, @role.rank(), members.as_staff(staff), database)
    give_name(edit db, member.id, @name)
  }
}

export mutation rename(
  _: Staff,
  edit db: State,
  edit tx: Tx,
  id: Text,
  change: Edit<UserName>,
) -> UserName {
  name = change.over(db.name_to_change(tx, id))
  give_name(edit db, id, name)
  name
}

// A log shows only its writers' names, so nobody is given one that reads as a colleague's.
fn give_name(edit db: State, id: Str, name: UserName) {
  // They keep the one that they have, even if it's from before these checks.
  if db.names.get(id) == name { return }

  wanted = spelling.key_of(name)
  is_taken = db.names.all()
    .to_list()
    .any(((other_id, other)) => other_id != id and spelling.key_of(other) == wanted)
  if is_taken {
    fail calls.invalid("A colleague has that name. Add an initial to tell them apart.")
  }

  if spelling.has_hidden_character(name) {
    fail calls.invalid("That name has a character that can't be seen. Clear it, and type it again.")
  }

  db.names.put(id, name)
}

// Removes someone who hasn't accepted, which ends their link and frees their address.
export mutation withdraw(staff: Staff, edit db: State, edit tx: Tx, id: Text) {
  members.withdraw_invitation(edit tx, id, members.as_staff(staff), database)
  db.names.remove(id)
  for shift_id in db.shifts.all_with_key(it => it.person, id).keys() { db.remove_shift(shift_id) }
}

export mutation set_role(staff: Staff, edit _db: State, edit tx: Tx, id: Text, role: Role) {
  roles.check_at_least(staff.role, :admin)
  members.set_role(edit tx, id, role.rank(), members.as_staff(staff), database)
}

// For someone who has left. They're signed out and can't sign in, and their rows stay.
export mutation set_disabled(
  staff: Staff,
  edit _db: State,
  edit tx: Tx,
  id: Text,
  is_disabled: Bool,
) {
  if is_disabled {
    members.disable(edit tx, id, members.as_staff(staff), database)
  } else {
    members.enable(edit tx, id, members.as_staff(staff), database)
  }
}
