// What a suggestion comes to, in words.
import ../../src/planning { Suggestion }
import ./plan_map { count_of_clashes }
import ./things { ThingIcon }

pub view PlanSummary(suggestion: Suggestion, children: view()) {
  <aside class="card stack summary" aria-label="The suggestion">
    <hgroup aria-live="polite">
      <h2>{count_of_clashes(suggestion.clashes.size)}</h2>
      <p>{explanation(suggestion)}</p>
    </hgroup>
    if not suggestion.clashes.is_empty() { <ClashList suggestion={suggestion}/> }
    children()
  </aside>
}

fn explanation(suggestion: Suggestion) -> Text {
  "None of the {suggestion.arrangements_tried} possible arrangements does better."
}

view ClashList(suggestion: Suggestion) {
  <ul class="clashes">
    for i, clash in suggestion.clashes key i {
      <li>
        <ThingIcon thing={clash.thing}/>
        <p>
          <strong>{suggestion.spots[clash.minder].name}</strong>
          " would mind {clash.thing.phrase} from "
          <strong>{suggestion.spots[clash.bringer].name}</strong>
        </p>
      </li>
    }
  </ul>
}
