// The farm's first screen, which has the weekends that are coming.
import ../../share/calendar { weekend_name }
import ../../share/pitches { pitch_count }
import ../../src/stays
import ../../src/weekends { Overview }
import ./booking_form { AddBooking }
import ./field_map { Tent }
import ./layout { Shell }

view WeekendsScreen() at "/weekends" in Shell {
  live coming = await Server.weekends.coming()
  live fridays = await Server.stays.open_weekends()

  <title>"Weekends"</title>
  <header>
    <hgroup><h1>"Weekends"</h1><p>"Open a weekend to see who should camp beside whom."</p></hgroup>
    <AddBooking fridays={@fridays} class="primary"/>
  </header>
  <ul class="tiles">
    for weekend in @coming { <WeekendTile weekend={weekend}/> }
  </ul>
}

view WeekendTile(weekend: Overview) {
  <li class="card stack tile">
    <h2><a href="/weekends/{weekend.friday}">{weekend_name(weekend.friday)}</a></h2>
    <div class="tents">
      for place in 0..pitch_count {
        <span class.vacant={place >= weekend.booked}><Tent color={place}/></span>
      }
    </div>
    <p class="muted">
      if weekend.booked == 0 {
        "Nobody booked yet"
      } else {
        "{weekend.booked} of {pitch_count} booked · {weekend.answered} answered"
      }
    </p>
    <p class="row">
      match weekend.progress {
        _ if weekend.booked == 0 => {}
        :unconfirmed => <span class="badge">"To confirm"</span>
        :confirmed => <span class="badge success">"Confirmed"</span>
        :outdated => <span class="badge danger">"Needs another look"</span>
      }
      if weekend.requests > 0 {
        <span class="badge warning">{weekend.requests.with_noun("request", "requests")}</span>
      }
    </p>
  </li>
}
