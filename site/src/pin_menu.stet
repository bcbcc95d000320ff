// The menu that pins a party, which says what each choice would lead to.
import icons { Icon }
import widgets/menus
import ../../src/field { Ground }
import ../../src/plans
import ../../src/suggestions { Choice, Spot }
import ./clash_count { count_of_clashes }
import ./field_map { pitch_name }

pub view PinMenu(ground: Ground, spot: Spot, all_spots: [Spot]) {
  <menus.Menu
    class="small pin"
    class.primary={spot.is_pinned}
    aria-label="Pin {spot.name}"
    popup_label="Pitches"
  >
    view label() {
      <Icon name={icons.pin}/>
      if spot.is_pinned { "Pinned" } else { "Pin" }
    }
    for choice in spot.choices {
      <menus.RadioItem
        checked={spot.is_pinned and spot.pitch == choice.pitch}
        disabled={choice.fewest_clashes is none}
        on.click={Server.plans.set_pin(spot.id, choice.pitch)}
      >
        <span>
          if choice.pitch == spot.pitch { "Keep on " } else { "Pin to " }
          {pitch_name(ground, choice.pitch)}
        </span>
        <small class="outcome">{outcome(choice, all_spots)}</small>
      </menus.RadioItem>
    }
    if spot.is_pinned {
      <menus.MenuItem on.click={Server.plans.set_pin(spot.id, none)}>
        <Icon name={icons.pin_off}/>"Unpin"
      </menus.MenuItem>
    }
  </menus.Menu>
}

fn outcome(choice: Choice, all_spots: [Spot]) -> Text {
  if choice.fewest_clashes is some(count) { return count_of_clashes(count) }
  is_taken = all_spots.any(spot => spot.is_pinned and spot.pitch == choice.pitch)
  if is_taken { "Taken" } else { "Breaks a promise" }
}
