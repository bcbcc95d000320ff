// A camper's stays, and the form that asks for another.
import router
import ../../share/calendar { Friday, weekend_name }
import ../../src/account
import ../../src/stays { Stay }
import ./layout { Field, Shell }
import ./stay_stage
import ./weekend_select { WeekendSelect }

view HomeScreen() at "/" in OwnStays {
  live me = await Server.account.me()

  // The farm starts at its weekends instead.
  task redirect {
    if @me.is_staff { router.replace("/weekends") }
  }
}

// A helper or a farmer can be booked too, and then only they can answer for their party.
view StaysScreen() at "/stays" in OwnStays { <title>"Your stays"</title> }

// What both screens show. It's their layout, since a plain view can't await a query.
view OwnStays(children: view()) in Shell {
  live me = await Server.account.me()
  live my_stays = await Server.stays.mine()
  live fridays = await Server.stays.open_weekends()
  live is_home = not router.shown_url().starts_with("/stays")

  children()
  if @me.is_staff and @is_home { return }
  <div class="stack letter" key={@is_home}>
    <hgroup class="banner light">
      <h1>"Your stays"</h1>
      <p>"Five pitches, one field, and neighbors who suit you."</p>
    </hgroup>
    <div class="halves">
      <ul class="tiles">
        if @my_stays.all(stay => stay.is_over) {
          <li class="empty">"You have no stays coming up."</li>
        }
        for stay in @my_stays { <StayTile stay={stay}/> }
      </ul>
      <AskForm fridays={@fridays} usual_name={@me.name}/>
    </div>
  </div>
}

view StayTile(stay: Stay) {
  live stage = stay_stage.of(stay)

  <li class="card stack tile">
    <h2><a href="/stays/{stay.id}">{weekend_name(stay.friday)}</a></h2>
    <p class="muted">
      {stay.name}
      if stay.pitch is some(pitch) { " · Pitch {pitch.number}, {pitch.sign.name}" }
    </p>
    <p class="row">
      <span class="badge {@stage.tone}">{@stage.title}</span>
      if not stay.has_answered and @stage is not (:over | :canceled) {
        <span class="badge">"Questions to answer"</span>
      }
    </p>
  </li>
}

view AskForm(fridays: [Friday], usual_name: Str) {
  <form
    class="card"
    on.submit={
      // allow(unchecked-edit): The name is only a suggestion for a new booking.
      id = await Server.stays.ask(form)
      router.push("/stays/{id}")
    }
  >
    <h2>"Come for a weekend"</h2>
    <WeekendSelect fridays={fridays}/>
    <Field label="Your party's name" name="name" value={usual_name} required/>
    <button class="primary">"Ask for a pitch"</button>
  </form>
}
