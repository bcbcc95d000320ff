// What a suggestion comes to, in words.
import ../../src/suggestions { Suggestion }
import ./clash_count { count_of_clashes }
import ./things { FeatureIcon, ThingIcon }

pub view PlanSummary(suggestion: Suggestion, children: view()) {
  <aside class="card stack summary" aria-label="The suggestion">
    <hgroup aria-live="polite">
      <h2>{count_of_clashes(suggestion.clashes.size)}</h2>
      <p>{explanation(suggestion)}</p>
    </hgroup>
    if not suggestion.clashes.is_empty() { <ClashList suggestion={suggestion}/> }
    if suggestion.fewest_if_unpinned is some(fewest) and fewest < suggestion.clashes.size {
      <p class="muted">
        "With nobody pinned, there would be {count_of_clashes(fewest).lower_ascii()}."
      </p>
    }
    if suggestion.spots.any(spot => not spot.unmet_needs.is_empty()) {
      <UnmetList suggestion={suggestion}/>
    }
    children()
  </aside>
}

fn explanation(suggestion: Suggestion) -> Text {
  tried = suggestion.arrangements_tried
  spots = suggestion.spots
  limits = what_binds(spots.any(spot => spot.is_pinned), spots.any(spot => spot.has_promises))
    else return "None of the {tried} possible arrangements does better."
  if tried == 1 { return "Your {limits} leave only this arrangement." }
  "None of the {tried} arrangements that keep your {limits} does better."
}

table what_binds(has_pins: Bool, has_promises: Bool) -> Str? {
  true  | true  => "pins and promises"
  true  | false => "pins"
  false | true  => "promises"
  false | false => none
}

view ClashList(suggestion: Suggestion) {
  <ul class="clashes">
    for i, clash in suggestion.clashes key i {
      <li>
        <ThingIcon thing={clash.thing}/>
        <p>
          <strong>{suggestion.spots[clash.minder].name}</strong>
          " would mind {clash.thing.phrase} from "
          <strong>{suggestion.spots[clash.bringer].name}</strong>
        </p>
      </li>
    }
  </ul>
}

view UnmetList(suggestion: Suggestion) {
  <ul class="unmet" aria-label="Unmet needs">
    for spot in suggestion.spots {
      for need in spot.unmet_needs {
        <li>
          <FeatureIcon feature={need}/>
          <p><strong>{spot.name}</strong>" would lack {need.phrase}"</p>
        </li>
      }
    }
  </ul>
}
