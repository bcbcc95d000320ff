// What helpers and farmers do to other people's accounts. Each can change those of a lower rank,
// and farmers can also demote or disable each other. Nobody can change their own, so a farmer is
// always left.
//
// Nothing here sets a password or an address, since whoever can do that can sign in as anyone, and
// read what's private to them. People choose their own passwords, by a link that's mailed to them.
// invitations.stet says who is sent one.
import server/backend { After, Staff, Tx }
import server/members
import ./access
import ./account
import ./account_mail
import ./invitations { Invitation, Reminder }
import ./roles { Role }
import ./state { State, UserName, database }

// If the role went to whoever joined first, a stranger could take over a new server. If no farmer
// can sign in, a new ADMIN_EMAIL adds another, who can then disable the old ones.
pub fn add_first_admin() {
  members.add_admin_from_env_with(
    "ADMIN_EMAIL",
    "ADMIN_PASSWORD",
    database,
    Role.farmer.rank(),
    (draft, farmer) => { draft.state.names.insert(farmer.id, "Farmer") },
  )
}

pub data Person {
  key id: Text,
  name: Text,
  email: Text,
  role: Role,
  is_invited: Bool,
  is_disabled: Bool,
  may_change: Bool,
}

export query list(staff: Staff) -> List<Person> {
  database.members().list().items.map(member => Person {
    id: member.id,
    name: account.name_of(database.state(), member.id),
    email: member.name,
    role: roles.with_rank(member.role),
    is_invited: member.invited,
    is_disabled: member.disabled,
    may_change: access.may_change_account(staff, member),
  })
}

// Checking the mail settings needs a port, which a transaction can't use. So these two return
// `After`, and the transaction is the `save` of what they return.
export mutation invite(_: Staff, name: UserName, email: Text, role: Role) -> After<Invitation, ()> {
  account_mail.check_can_send()
  After(Invitation { name, email, role })
}

export mutation invite_again(_: Staff, id: Text) -> After<Reminder, ()> {
  account_mail.check_can_send()
  After(Reminder { id })
}

export mutation withdraw(staff: Staff, edit db: State, edit tx: Tx, id: Text) {
  invitations.withdraw(staff, edit db, edit tx, id)
}

export mutation set_role(staff: Staff, edit _db: State, edit tx: Tx, id: Text, role: Role) {
  access.check_farmer(staff)
  members.set_role(edit tx, id, role.rank(), members.as_staff(staff), database)
}

// For someone who has left. They're signed out and can't sign in, and their rows stay.
export mutation set_disabled(
  staff: Staff,
  edit _db: State,
  edit tx: Tx,
  id: Text,
  is_disabled: Bool,
) {
  if is_disabled {
    members.disable(edit tx, id, members.as_staff(staff), database)
  } else {
    members.enable(edit tx, id, members.as_staff(staff), database)
  }
}
