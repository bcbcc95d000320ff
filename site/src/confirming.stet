// The button that confirms a plan, and what the farmer should know before pressing it.
import calls
import locale
import ../../src/plans
import ../../src/suggestions { Spot, Suggestion }
import ../../src/weekends { Weekend }
import ./field_map { pitch_name }

pub view Confirmation(weekend: Weekend, suggestion: Suggestion) {
  // The screen follows other people's changes, so one can arrive just before a press. That press is
  // stopped here, since the server can't tell that the new plan hasn't been read.
  live decision = calls.deciding_on(suggestion.plan)
  live silent = weekend.parties.filter(party => party.answers is none).map(party => party.name)

  if not @silent.is_empty() {
    <p class="muted">
      "There are no answers yet from {locale.list(@silent)}, so no clashes are counted for them."
    </p>
  }
  if suggestion.progress is :outdated { <Changes weekend={weekend} suggestion={suggestion}/> }
  if suggestion.progress is :confirmed {
    <p class="alert success" role="status">"Confirmed. Campers can see their pitches."</p>
  } else {
    <button class="primary" on.click={await Server.plans.confirm(weekend.friday, @decision.seen)}>
      "Confirm this plan"
    </button>
    <small class="muted">
      "Campers see nothing of it until you do, and then only their own pitch."
    </small>
  }
}

view Changes(weekend: Weekend, suggestion: Suggestion) {
  <div class="alert warning changes">
    <strong>"Since the last plan was confirmed"</strong>
    <ul>
      if suggestion.has_new_borders { <li>"Different pitches adjoin"</li> }
      for spot in suggestion.spots if spot.has_new_answers {
        <li>"{spot.name} changed their answers"</li>
      }
      for spot in suggestion.spots {
        pitch = spot.confirmed else continue
        for need in spot.confirmed_lacks {
          <li>
            "{spot.name} is promised {need.phrase}, which {pitch_name(weekend.ground, pitch)} lacks"
          </li>
        }
      }
      for spot in suggestion.spots if spot.confirmed != spot.pitch {
        <li>{describe_move(weekend, spot)}</li>
      }
    </ul>
  </div>
}

fn describe_move(weekend: Weekend, spot: Spot) -> Text {
  to = pitch_name(weekend.ground, spot.pitch)
  from = spot.confirmed else return "{spot.name} booked, and would go on {to}"
  "{spot.name} would move from {pitch_name(weekend.ground, from)} to {to}"
}
