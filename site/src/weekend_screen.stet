// One weekend, as the farm sees it.
import ../../share/calendar { Friday, weekend_name }
import ../../share/pitches { pitch_count }
import ../../src/weekends { Weekend }
import ./booking_form { AddBooking }
import ./confirming { Confirmation }
import ./field_map { Tent }
import ./keep_button { KeepButton }
import ./layout { Shell }
import ./party_row { PartyRow }
import ./plan_map { PlanMap }
import ./plan_summary { PlanSummary }

view WeekendScreen(friday: Friday) at "/weekends/{friday}" in Shell {
  live weekend = await Server.weekends.one(friday)
  live has_room = @weekend.parties.size < pitch_count

  <title>{weekend_name(friday)}</title>
  <header>
    <hgroup>
      <h1>{weekend_name(friday)}</h1>
      <p>"{@weekend.parties.size} of {pitch_count} pitches booked"</p>
    </hgroup>
    if @has_room and not @weekend.is_over { <AddBooking fridays={[friday]}/> }
  </header>
  if @weekend.is_over {
    <p class="alert">"This weekend is over, so it can't be changed."</p>
  }
  if @weekend.ground.borders.is_empty() {
    <p class="alert warning">
      <span>
        "No pitches adjoin yet, so nothing counts as a clash. "
        <a href="/field">"Set up the field"</a>
      </span>
    </p>
  }
  if @weekend.parties.is_empty() {
    <p class="empty">"Nobody is booked. The sheep have the field to themselves."</p>
  } else {
    if not @weekend.is_over { <Planner weekend={@weekend}/> }
    <section>
      <h2>"Parties"</h2>
      <ul class="list">
        for place, party in @weekend.parties {
          offers = @weekend.suggestion?.spots[place].offers else []
          <PartyRow party={party} offers={offers} is_over={@weekend.is_over}>
            <Tent color={place}/>
          </PartyRow>
        }
      </ul>
    </section>
  }
  if not @weekend.requests.is_empty() and not @weekend.is_over {
    <section>
      <h2>
        if @has_room { "Asking to come" } else { "Waiting for a cancellation" }
      </h2>
      <ul class="list">
        for party in @weekend.requests { <PartyRow party={party} may_accept={@has_room}/> }
      </ul>
    </section>
  }
}

view Planner(weekend: Weekend) {
  if weekend.suggestion is some(suggestion) {
    <div class="with-aside">
      // The button goes once it's pressed. Here, a second press can't land on Confirm in its place.
      <div class="stack">
        <PlanMap ground={weekend.ground} suggestion={suggestion}/>
        <KeepButton friday={weekend.friday} suggestion={suggestion}/>
      </div>
      <PlanSummary suggestion={suggestion}>
        <Confirmation weekend={weekend} suggestion={suggestion}/>
      </PlanSummary>
    </div>
  } else {
    <p class="alert warning">
      "The field can no longer keep all of this weekend's promises. Take one back to get a plan."
    </p>
  }
}
