// Invitations. Each lasts a week, and then only the farm can send another, except that a camper who
// is booked can renew their own.
import unicode
import server/backend { Staff, Tx }
import server/jobs
import server/members { Member }
import server/password_reset
import server/rules { no_caller }
import ./access
import ./roles { Role }
import ./state { State, database }

// Adds a member if there's none with this address, and mails them a link that ends any earlier one.
pub fn send(staff: Staff, edit db: State, edit tx: Tx, email: Str) -> Member {
  member = password_reset.invite(edit tx, email, members.as_staff(staff), database)
  db.invited_at.put(member.id, tx.now)
  member
}

// The id of this address's account, if its owner may renew their own invitation.
pub fn renewer(email: Str) -> Text? {
  member = try database.members().by_name(unicode.trim(email))
  if access.may_renew_invitation(database.state(), member, Clock.now()) { member.id } else { none }
}

data Renewals {}

Renewals is jobs.Queue { name = "invitation_renewals" }

// This saves a job even for nobody, so that neither a reply's time nor a failing disk shows who is
// booked.
pub fn ask_to_renew(member_id: Text?) {
  id = member_id else ""
  database.change(no_caller(), (_, tx) => Renewals {}.add(edit tx, id, id))
}

// Makes the renewals until the server stops. There's no call to make first, only a change.
pub fn renew_queued() {
  Renewals {}.run(database, :exact, _ => {}, (db, tx, id, _) => renew(edit db, edit tx, id))
}

fn renew(edit db: State, edit tx: Tx, id: Str) {
  // A visitor never brings back an invitation that carries a role, or a disabled account's.
  claim before password_reset.queue_code(_, invitee_id, _) {
    (old tx).members.get(invitee_id) is some(invitee)
      and invitee.role < Role.helper.rank()
      and not invitee.disabled
  }

  member = tx.members.get(id) else return
  if not access.may_renew_invitation(db, member, tx.now) or db.was_just_invited(id, tx.now) {
    return
  }

  password_reset.queue_code(edit tx, id, database)
  db.invited_at.put(id, tx.now)
}
