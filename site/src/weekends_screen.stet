// The farm's first screen, which has the weekends that are coming.
import ../../share/calendar { weekend_name }
import ../../share/pitches { pitch_count }
import ../../src/stays
import ../../src/weekends { Weekend }
import ./booking_form { AddBooking }
import ./field_map { Tent }
import ./layout { Shell }

view WeekendsScreen() at "/weekends" in Shell {
  live coming = await Server.weekends.coming()
  live fridays = await Server.stays.open_weekends()

  <title>"Weekends"</title>
  <header>
    <hgroup><h1>"Weekends"</h1><p>"Open a weekend to see who should camp beside whom."</p></hgroup>
    <AddBooking fridays={@fridays} class="primary"/>
  </header>
  <ul class="tiles">
    for weekend in @coming { <WeekendTile weekend={weekend}/> }
  </ul>
}

view WeekendTile(weekend: Weekend) {
  live booked = weekend.parties.size
  live answered = weekend.parties.count(party => party.answers is not none)

  <li class="card stack tile">
    <h2><a href="/weekends/{weekend.friday}">{weekend_name(weekend.friday)}</a></h2>
    <div class="tents">
      for place in 0..pitch_count {
        <span class.vacant={place >= @booked}><Tent color={place}/></span>
      }
    </div>
    <p class="muted">
      if @booked == 0 {
        "Nobody booked yet"
      } else {
        "{@booked} of {pitch_count} booked · {@answered} answered"
      }
    </p>
    <p class="row">
      if not weekend.requests.is_empty() {
        <span class="badge warning">{weekend.requests.size.with_noun("request", "requests")}</span>
      }
    </p>
  </li>
}
