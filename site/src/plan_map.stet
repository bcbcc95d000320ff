// A suggestion, drawn on the field.
import icons { Icon }
import ../../share/pitches { Border, Pitch, adjoin, all_pitches }
import ../../src/field { Ground }
import ../../src/suggestions { Suggestion }
import ./clash_count { count_of_clashes }
import ./field_map { FieldMap, OnBorder, OnPitch, Tent, pitch_name }
import ./pin_menu { PinMenu }

fn clashes_across(suggestion: Suggestion, border: Border) -> Int {
  spots = suggestion.spots
  suggestion.clashes.count(
    clash => adjoin([border], spots[clash.bringer].pitch, spots[clash.minder].pitch)
  )
}

fn key_for(suggestion: Suggestion, pitch: Pitch) -> Text {
  suggestion.spots.first_where(spot => spot.pitch == pitch)?.id else "empty {pitch}"
}

pub view PlanMap(ground: Ground, suggestion: Suggestion) {
  live troubled = ground.borders.filter(border => clashes_across(suggestion, border) > 0)

  <FieldMap ground={ground} troubled={@troubled}>
    // Going by the party keeps the focus on its menu when a pin moves it.
    for pitch in all_pitches key key_for(suggestion, pitch) {
      <OnPitch ground={ground} pitch={pitch}>
        if suggestion.spots.find_where(spot => spot.pitch == pitch) is some(place) {
          <Tent color={place}/>
          <strong class="occupant">{suggestion.spots[place].name}</strong>
          <PinMenu ground={ground} spot={suggestion.spots[place]} all_spots={suggestion.spots}/>
        } else {
          <span class="occupant muted">"Empty"</span>
        }
      </OnPitch>
    }
    for border in @troubled key (border.low, border.high) {
      <ClashMarker ground={ground} border={border} count={clashes_across(suggestion, border)}/>
    }
  </FieldMap>
}

view ClashMarker(ground: Ground, border: Border, count: Int) {
  live between = "{pitch_name(ground, border.low)} and {pitch_name(ground, border.high)}"

  <OnBorder border={border}>
    <span class="marker" role="img" aria-label="{count_of_clashes(count)} between {@between}">
      <Icon name={icons.zap}/>"{count}"
    </span>
  </OnBorder>
}
