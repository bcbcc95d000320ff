// A party's needs.
import ../../share/features { Feature }
import ./things { FeatureIcon }

pub view NeedList(needs: [Feature]) {
  <ul class="needs" aria-label="Needs">
    for need in needs {
      <li class="row">
        <span class="need"><FeatureIcon feature={need}/>{need.label}</span>
      </li>
    }
  </ul>
}
