// The button that pins everyone to their confirmed pitch, and what pressing it would lead to.
import icons { Icon }
import ../../share/calendar { Friday }
import ../../src/plans
import ../../src/suggestions { Spot, Suggestion }
import ./clash_count { count_of_clashes }

pub view KeepButton(friday: Friday, suggestion: Suggestion) {
  if not suggestion.spots.any(is_left_to_pin) { return }
  <div class="row keep">
    <button
      disabled={suggestion.fewest_if_kept is none}
      aria-describedby="keep-outcome"
      on.click={await Server.plans.keep_everyone(friday)}
    >
      <Icon name={icons.pin}/>"Keep everyone where they are"
    </button>
    <small id="keep-outcome" class="muted">{outcome(suggestion)}</small>
  </div>
}

fn is_left_to_pin(spot: Spot) -> Bool {
  spot.confirmed is some(pitch) and not (spot.is_pinned and spot.pitch == pitch)
}

fn outcome(suggestion: Suggestion) -> Text {
  if suggestion.fewest_if_kept is some(count) {
    return "{count_of_clashes(count)} with everyone on their confirmed pitch"
  }

  for holder in suggestion.spots.filter(spot => spot.is_pinned and spot.confirmed is none) {
    if suggestion.spots.first_where(spot => spot.confirmed == holder.pitch) is some(owner) {
      return "{holder.name} is pinned to the pitch confirmed for {owner.name}"
    }
  }

  "That would break a promise"
}
