// A party's needs, each marked as promised or not.
import ../../share/features { Feature }
import ./things { FeatureIcon }

// Its children are each a `NeedRow`.
pub view NeedList(children: view()) { <ul class="needs">children()</ul> }

// Its children go at the end of the row.
pub view NeedRow(need: Feature, is_promised: Bool, children: view()) {
  <li class="row">
    <span class="need"><FeatureIcon feature={need}/>{need.label}</span>
    <span class="badge" class.success={is_promised} class.warning={not is_promised}>
      if is_promised { "Promised" } else { "Not promised" }
    </span>
    children()
  </li>
}
