// What the server saves, and the rules that it follows. Rows are held in memory, and each change is
// synced to a log on disk before the reply is sent.
import json { Json }
import server/members
import server/private_rows { Private }
import server/saved_state
import server/store
import ../share/answers { Answers }
import ../share/calendar { Friday }
import ../share/features { Feature, PitchFeature }
import ../share/pitches { Border, Pitch }
import ./feasibility
import ./roles { Role }
import ./rules
import ./season
import ./validity { is_valid }

// A form shows the message that follows each `where`.
pub type UserName = Text
  where not it.is_blank() and it.char_count() <= 100, "Enter a name of up to 100 characters."

pub type PartyName = Text
  where not it.is_blank() and it.char_count() <= 40, "Enter a name of up to 40 characters."

pub type PitchName = Text
  where not it.is_blank() and it.char_count() <= 20, "Enter a name of up to 20 characters."

pub type Directions = Text where it.char_count() <= 200, "Keep the directions to 200 characters."

pub data Sign { name: PitchName, directions: Directions = "" }

// All of it is for the farmer to set and the pitch's camper to see, so it's sent as it's saved.
pub Sign is Json

// Only a party that's booked holds one of its weekend's five places.
pub type Status = asked | booked | canceled

pub data Booking {
  friday: Friday,
  name: PartyName,
  camper_id: Text?,  // This is none for a party with no account, which the farm answers for.
  status: Status,
  revision: Size = 0,  // This goes up each time that the party's answers change.
  pin: Pitch? = none,
  promises: List<Feature> = [],
} where (pin is none and promises.is_empty()) or status is :booked

// Whom the booking's answers belong to. Those of a party with no account belong to no user.
pub fn Booking.owner(self) -> Text { @camper_id else "" }

pub spec fn Booking.has_pin_or_promise(self) -> Bool {
  @pin is not none or not @promises.is_empty()
}

pub data BookingIndexes {
  camper: store.Index<Text>,
  asked: store.Index<Friday>,
  booked: store.Index<Friday>,
  pinned: store.Index<(Friday, Pitch)>,
}

pub BookingIndexes is store.Indexes<Text, Booking> {
  fn add_keys(edit self, _id: Text, booking: Booking) {
    if booking.camper_id is some(camper_id) { @camper.add(camper_id) }
    if booking.status is :asked { @asked.add(booking.friday) }
    if booking.status is :booked { @booked.add(booking.friday) }
    if booking.pin is some(pitch) { @pinned.add_unique((booking.friday, pitch)) }
  }
}

// A party's pitch, and the revision of its answers that this was chosen for.
pub data Place { booking_id: Text, revision: Size, pitch: Pitch }

// A plan records all that it rests on, so it's equal to a later one only if none of that changed.
pub data Plan { borders: List<Border>, places: List<Place> }

// The farm's page is sent each plan whole, and sends back the one that it showed.
pub Place is Json
pub Plan is Json

pub type State {
  pub names: store.Table<Text, UserName> = store.Table(),     // by user id
  pub invited_at: store.Table<Text, Moment> = store.Table(),  // by user id, for the newest link
  pub signs: store.Table<Pitch, Sign> = store.Table(),
  pub borders: List<Border> = [],
  pub features: List<PitchFeature> = [],
  pub bookings: store.Table<Text, Booking, store.InMemory, BookingIndexes> = store.Table(),
  pub answers: store.Table<Text, Private<Answers>> = store.Table(),  // by booking id
  pub plans: store.Table<Friday, Plan> = store.Table(),              // the one last confirmed
}

pub State is store.Tables

// The parties that are booked for the weekend, in the order that they came, each with its id.
pub fn State.booked_on(self, friday: Friday) -> List<(Text, Booking)> {
  claim result.all_distinct(row => row.0)
  claim every (id, booking) in result { @bookings.row(id) == booking and @is_booked(id, friday) }

  claim every id: Text {
    if @is_booked(id, friday) {
      any row in result { row.0 == id }
    }
  }

  @bookings.all_with_key(it => it.booked, friday).to_list()
}

pub fn State.booked_count(self, friday: Friday) -> Int {
  claim result == min(@booked_ids(friday).size, 1 << 50)

  count = @bookings.count_by(it => it.booked, friday)
  spec indexed = @bookings.rows_with(it => it.booked, friday).keys()
  proof pigeonhole(indexed, id => id, @booked_ids(friday))
  proof pigeonhole(@booked_ids(friday), id => id, indexed)
  count
}

pub spec fn State.booked_ids(self, friday: Friday) -> [Text] {
  opaque

  claim result.all_distinct(id => id)
  claim every id: Text { result.has(id) == @is_booked(id, friday) }

  @bookings.contents().filter((_, row) => row.friday == friday and row.status is :booked).keys()
}

pub spec fn State.is_booked(self, id: Str, friday: Friday) -> Bool {
  @bookings.row(id) is some(booking) and booking.friday == friday and booking.status is :booked
}

// This camper's bookings for the weekend, whatever their status, each with its id.
pub fn State.bookings_of(self, camper_id: Str, friday: Friday) -> List<(Text, Booking)> {
  claim every (id, booking) in result {
    @bookings.row(id) == booking and booking.camper_id == camper_id and booking.friday == friday
  }

  claim every id: Text {
    if @bookings.row(id) is some(booking)
        and booking.camper_id == camper_id
        and booking.friday == friday {
      any row in result { row.0 == id }
    }
  }

  @bookings
    .all_with_key(it => it.camper, camper_id)
    .to_list()
    .filter(((_, booking)) => booking.friday == friday)
}

// Parties with no account have no camper in common, so this never finds one of theirs.
pub fn State.booking_of(
  self,
  camper_id: Text?,
  friday: Friday,
  status: Status,
) -> (Text, Booking)? {
  @bookings_of(try camper_id, friday).first_where(((_, booking)) => booking.status == status)
}

// The camper is booked for a weekend that isn't over.
pub fn State.has_coming_booking(self, camper_id: Str, now: Moment) -> Bool {
  claim result == any id: Text {
    @bookings.row(id) is some(booking)
      and booking.camper_id == camper_id
      and booking.status is :booked
      and not season.is_over(booking.friday, now)
  }

  @bookings
    .all_with_key(it => it.camper, camper_id)
    .to_list()
    .any(((_, booking)) => booking.status is :booked and not season.is_over(booking.friday, now))
}

// What this booking's party last saved. Only claims can use it, and code asks `access.answers_of`.
pub spec fn State.saved_answers(self, id: Str) -> Answers? {
  stored = try @answers.row(id)
  stored.read(private_rows.read_as(stored.owner))
}

pub spec fn State.has_ticked(self, id: Str, need: Feature) -> Bool {
  @saved_answers(id) is some(saved) and saved.needs.has(need)
}

pub spec fn State.is_promised(self, id: Str, need: Feature) -> Bool {
  @bookings.row(id) is some(booking) and booking.promises.has(need)
}

// The party is booked, and the plan that was last confirmed for its weekend has it on this pitch.
pub spec fn State.is_confirmed_on(self, id: Str, pitch: Pitch) -> Bool {
  booking = @bookings.row(id) else return false
  plan = @plans.row(booking.friday) else return false
  booking.status is :booked
    and any place in plan.places { place.booking_id == id and place.pitch == pitch }
}

// A plan keeps the place of a party that has since been canceled, but that no longer counts.
pub fn State.confirmed_place(self, id: Str, booking: Booking) -> Place? {
  claim if result is some(place) { place.booking_id == id }
  claim if result is some(place) {
    @plans.row(booking.friday) is some(plan) and plan.places.has(place)
  }

  claim (result is not none)
    == (booking.status is :booked
      and @plans.row(booking.friday) is some(plan)
      and any place in plan.places { place.booking_id == id })

  if booking.status is not :booked { return none }
  plan = try @plans.get(booking.friday)
  plan.places.first_where(place => place.booking_id == id)
}

pub fn State.remove_booking(edit self, id: Str) {
  @bookings.remove(id)
  @answers.remove(id)
}

pub const database = saved_state.Database<State>.new()

// Users sign in with an email address that they've shown is theirs. Their session is in a cookie.
pub const store_options: saved_state.Options = saved_state.Options {
  members: members.Options {
    token_transport: :cookie,
    names: :confirmed_emails,
    // So that a farmer who leaves can be removed by another. Any farmer can then demote or disable
    // the rest.
    top_role: Role.farmer.rank(),
  },
}

pub State is saved_state.Stored {
  keeps_members = true
  keeps_jobs = true
  staff_role = Role.helper.rank()  // The lowest rank for an export that takes `Staff`.

  // This runs after every change, whichever mutation, job or sign-up made it. If a rule is broken,
  // nothing is saved, and `stet prove` shows that none ever is.
  fn rules(before: State, after: State, edit tx: saved_state.Tx) {
    // A new table won't compile until it's listed here. Give it a rule too.
    State {
      names: _,
      invited_at: _,
      signs: _,
      borders: _,
      features: _,
      bookings: _,
      answers: _,
      plans: _,
    } = after

    own_name = tx.keeps_rule(
      "only staff can set someone else's name",
      rules.only_own_name(before, after, tx),
    )
    proved require own_name

    farm_invites = tx.keeps_rule(
      "only the farm invites, apart from a booked camper's renewal",
      rules.only_farm_invites(before, after, tx),
    )
    proved require farm_invites

    farmers_field = tx.keeps_rule(
      "only the farmer changes the field",
      rules.only_farmers_field(before, after, tx),
    )
    proved require farmers_field

    own_bookings = tx.keeps_rule(
      "a camper touches only their own bookings",
      rules.only_own_bookings(before, after, tx),
    )
    proved require own_bookings

    staff_decide =
      tx.keeps_rule("only the farm decides", rules.only_staff_decide(before, after, tx))
    proved require staff_decide

    not_moved = tx.keeps_rule(
      "a booking keeps its weekend and its camper",
      rules.bookings_keep_weekend_and_camper(before, after),
    )
    proved require not_moved

    decisions_stand =
      tx.keeps_rule("a booking isn't reopened", rules.decisions_stand(before, after))
    proved require decisions_stand

    one_place =
      tx.keeps_rule("no camper is given a second place", rules.one_place_each(before, after))
    proved require one_place

    not_repeated = tx.keeps_rule(
      "a camper's request or booking isn't repeated",
      rules.bookings_are_not_repeated(before, after),
    )
    proved require not_repeated

    own_answers =
      tx.keeps_rule("nobody answers for a camper", rules.only_own_answers(before, after, tx))
    proved require own_answers

    answers_follow = tx.keeps_rule(
      "answers belong with their booking",
      rules.answers_follow_bookings(before, after),
    )
    proved require answers_follow

    revised =
      tx.keeps_rule("new answers get a new revision", rules.answers_are_revised(before, after))
    proved require revised

    up_to_date =
      tx.keeps_rule("only a current plan is confirmed", rules.plans_are_current(before, after))
    proved require up_to_date

    saved_alone =
      tx.keeps_rule("a plan is confirmed by itself", rules.plans_are_saved_alone(before, after))
    proved require saved_alone

    past_is_fixed = tx.keeps_rule("a past weekend is fixed", rules.past_is_fixed(before, after, tx))
    proved require past_is_fixed

    stays_kept =
      tx.keeps_rule("a stay that has begun is kept", rules.begun_stays_are_kept(before, after, tx))
    proved require stays_kept

    all_keepable = tx.keeps_rule(
      "pins and promises can all be kept",
      rules.promises_can_be_kept(before, after, tx.now),
    )
    proved require all_keepable

    // These are proved but never run, since a rule can't try every weekend, or look inside answers.
    if not tx.skips_proof {
      proof feasibility.asking_no_more_is_safe(before, after)
      proved require rules.weekends_stay_keepable(before, after, tx.now)
      proved require rules.only_needs_are_promised(before, after)
    }
  }

  // These are proved too, and a new release tests them on the rows that it starts with.
  fn invariants(before: State, after: State, edit checks: saved_state.Checks) {
    has_room = checks.keeps_rule("no weekend is overbooked", rules.never_overbooked(before, after))
    proved require has_room

    // `before` is empty at a start, so that's when all the rows are tested. From there on, each
    // change is proved to keep them valid.
    starts_valid = before.bookings.size() > 0 or validity.all_rows_are_valid(after)
    checks.guard_rule("the saved rows are valid", starts_valid)
    proof validity.weekends_still_fit(before, after)
    proved require if is_valid(before) and starts_valid and checks.have_passed() { is_valid(after) }
  }
}
