// What the server saves. After changing one of these types, run `stet accept`.
import json { Json }
import server/private_rows { Private }
import server/store
import ../share/answers { Answers }
import ../share/calendar { Friday }
import ../share/features { Feature, PitchFeature }
import ../share/pitches { Border, Pitch }

part state/lookups, state/database, state/rule_list

// A form shows the message that follows each `where`.
pub type UserName = Text
  where not it.is_blank() and it.char_count() <= 100, "Enter a name of up to 100 characters."

pub type PartyName = Text
  where not it.is_blank() and it.char_count() <= 40, "Enter a name of up to 40 characters."

pub type PitchName = Text
  where not it.is_blank() and it.char_count() <= 20, "Enter a name of up to 20 characters."

pub type Directions = Text where it.char_count() <= 200, "Keep the directions to 200 characters."

pub data Sign { name: PitchName, directions: Directions = "" }

// All of it is for the farmer to set and the pitch's camper to see, so it's sent as it's saved.
pub Sign is Json

// Only a party that's booked holds one of its weekend's five places.
pub type Status = asked | booked | canceled

pub data Booking {
  friday: Friday,
  name: PartyName,
  camper_id: Text?,  // This is none for a party with no account, which the farm answers for.
  status: Status,
  revision: Size = 0,  // This goes up each time that the party's answers change.
  pin: Pitch? = none,
  promises: List<Feature> = [],
} where (pin is none and promises.is_empty()) or status is :booked

// Whom the booking's answers belong to. Those of a party with no account belong to no user.
pub fn Booking.owner(self) -> Text { @camper_id else "" }

pub spec fn Booking.has_pin_or_promise(self) -> Bool {
  @pin is not none or not @promises.is_empty()
}

pub data BookingIndexes {
  camper: store.Index<Text>,
  asked: store.Index<Friday>,
  booked: store.Index<Friday>,
  pinned: store.Index<(Friday, Pitch)>,
}

pub BookingIndexes is store.Indexes<Text, Booking> {
  fn add_keys(edit self, _id: Text, booking: Booking) {
    if booking.camper_id is some(camper_id) { @camper.add(camper_id) }
    if booking.status is :asked { @asked.add(booking.friday) }
    if booking.status is :booked { @booked.add(booking.friday) }
    if booking.pin is some(pitch) { @pinned.add_unique((booking.friday, pitch)) }
  }
}

// A party's pitch, and the revision of its answers that this was chosen for.
pub data Place { booking_id: Text, revision: Size, pitch: Pitch }

// A plan records all that it rests on, so it's equal to a later one only if none of that changed.
pub data Plan { borders: List<Border>, places: List<Place> }

// The farm's page is sent each plan whole, and sends back the one that it showed.
pub Place is Json
pub Plan is Json

pub type State {
  pub names: store.Table<Text, UserName> = store.Table(),     // by user id
  pub invited_at: store.Table<Text, Moment> = store.Table(),  // by user id, for the newest link
  pub signs: store.Table<Pitch, Sign> = store.Table(),
  pub borders: List<Border> = [],
  pub features: List<PitchFeature> = [],
  pub bookings: store.Table<Text, Booking, store.InMemory, BookingIndexes> = store.Table(),
  pub answers: store.Table<Text, Private<Answers>> = store.Table(),  // by booking id
  pub plans: store.Table<Friday, Plan> = store.Table(),              // the one last confirmed
}

pub State is store.Tables

pub fn State.remove_booking(edit self, id: Str) {
  @bookings.remove(id)
  @answers.remove(id)
}
