// Who is mailed a link to choose a password, and when. An invitation is such a link, for someone
// who has never had a password. It lasts a week, and each new one ends the last.
//
//     When                                  Who is sent a link                    See
//     The farm presses Invite               Anyone who has no password yet        Invitation
//     The farm presses "Invite again"       Anyone who is still invited           Reminder
//     The farm books an address             A new or still invited camper         account_to_book
//     Someone asks "Forgot your password?"  Anyone with a password, an invitee    ask_for_link
//                                           within their week, and a booked
//                                           camper even after it
//
// A disabled account is sent nothing, and asking sends nothing within ten minutes of the last link.
// The mail's words are in account_mail.stet.
import calls { CallError }
import unicode
import server/backend { Session, Staff, Tx }
import server/backend_password_reset
import server/jobs
import server/members { Member }
import server/password_reset
import server/rules { no_caller }
import ./access
import ./roles { Role }
import ./state { PartyName, State, UserName, database }
import ./stay_mail

// ## From the farm

// Adds a member if there's none with this address, and mails them a link.
fn send(staff: Staff, edit db: State, edit tx: Tx, email: Str) -> Member {
  member = password_reset.invite(edit tx, email, members.as_staff(staff), database)
  db.invited_at.put(member.id, tx.now)
  member
}

pub data Invitation { name: UserName, email: Text, role: Role }

pub Invitation is backend.Change {
  fn save(self, staff: Staff, edit db: State, edit tx: Tx) {
    access.check_may_invite(staff, @role)
    member = send(staff, edit db, edit tx, @email)
    members.set_role(edit tx, member.id, @role.rank(), members.as_staff(staff), database)
    db.names.put(member.id, @name)
  }
}

// A new link, and no other change. It has only an id, so that a screen that's out of date can't
// bring back an old role or name, or someone who has been deleted.
pub data Reminder { id: Text }

pub Reminder is backend.Change {
  fn save(self, staff: Staff, edit db: State, edit tx: Tx) {
    member = tx.members.get(@id) else fail calls.not_found("That invitation has been deleted.")
    _ = send(staff, edit db, edit tx, member.name)
  }
}

// The id of the account that a booking for this address belongs to. A camper who has yet to accept
// an invitation is sent another, since theirs may have expired.
pub fn account_to_book(
  staff: Staff,
  edit db: State,
  edit tx: Tx,
  email: Str,
  name: PartyName,
) -> Text {
  if tx.members.by_name(email) is some(known) {
    if known.disabled {
      fail calls.invalid("That person's account is disabled.", field: "email")
    }

    if not known.invited or known.role != Role.camper.rank() { return known.id }
  }

  member = send(staff, edit db, edit tx, email)
  if not db.names.has(member.id) { db.names.insert(member.id, name) }
  member.id
}

// Removes someone who hasn't accepted, which ends their link and frees their address.
pub fn withdraw(staff: Staff, edit db: State, edit tx: Tx, id: Str) {
  claim if stay_mail.is_owed(old tx, id) { fails }

  // Otherwise the booking would hold a place that nobody could answer for.
  if db.has_coming_booking(id, tx.now) {
    fail calls.invalid("They have a booking. Cancel that first.")
  }

  if stay_mail.is_owed(tx, id) {
    fail calls.invalid("A mail about their stay hasn't been sent yet. Try again once it has.")
  }

  members.withdraw_invitation(edit tx, id, members.as_staff(staff), database)
  db.names.remove(id)
  db.invited_at.remove(id)
}

// ## At a visitor's request

// Stet's reset never outlasts an invitation, so someone who may renew theirs gets a renewal in its
// place. Every request takes both steps, one of them for a decoy. So the limit on requests, the
// time that a reply takes and a failing disk are the same whether or not the address is booked.
pub fn ask_for_link(session: Session, email: Str) {
  if renewer(email) is some(camper) {
    backend_password_reset.request(session, decoy_address, database)
    queue_renewal(camper.id)
  } else {
    backend_password_reset.request(session, email, database)
    queue_renewal(decoy_id)
  }
}

// No account has either, so nothing is mailed for them. Stet's reset and the saved jobs take only
// text, which is why they aren't none.
const decoy_address = ""
const decoy_id = ""

// An invitee can't use "Create an account", so one who may renew is told how to.
pub fn with_advice(refusal: CallError, email: Str) -> CallError {
  // Only the address's owner is refused as invited, since that takes the code.
  if refusal.code != "invited" or renewer(email) is none { return refusal }
  CallError {
    ..refusal,
    message: "You're already booked in. "
      + `For a link to choose a password, press Back, and then "Forgot your password?".`,
  }
}

// This address's account, if its owner may renew their own invitation.
fn renewer(email: Str) -> Member? {
  member = try database.members().by_name(unicode.trim(email))
  if may_renew(database.state(), member, Clock.now()) { member } else { none }
}

// Otherwise a booked camper could be locked out, and nobody else can answer for them.
fn may_renew(db: State, member: Member, now: Moment) -> Bool {
  member.invited
    and not member.disabled
    and member.role == Role.camper.rank()
    and db.has_coming_booking(member.id, now)
}

// A time that's still to come doesn't count, so a clock that was fast locks nobody out.
fn was_just_invited(db: State, id: Str, now: Moment) -> Bool {
  db.invited_at.get(id) is some(last) and last <= now < last + 10m
}

// A job holds the id of the account to renew.
data Renewals {}

Renewals is jobs.Queue { name = "invitation_renewals" }

fn queue_renewal(id: Str) {
  database.change(no_caller(), (_, tx) => Renewals {}.add(edit tx, id, id))
}

// Makes the renewals until the server stops. There's no call to make first, only a change.
pub fn renew_queued() {
  Renewals {}.run(database, :exact, _ => {}, (db, tx, id, _) => renew(edit db, edit tx, id))
}

fn renew(edit db: State, edit tx: Tx, id: Str) {
  // A visitor never brings back an invitation that carries a role, or a disabled account's.
  claim before password_reset.queue_code(_, invitee_id, _) {
    (old tx).members.get(invitee_id) is some(invitee)
      and invitee.role < Role.helper.rank()
      and not invitee.disabled
  }

  member = tx.members.get(id) else return  // It's the decoy, or has been deleted since.
  if not may_renew(db, member, tx.now) or was_just_invited(db, id, tx.now) { return }
  password_reset.queue_code(edit tx, id, database)
  db.invited_at.put(id, tx.now)
}
