// A picture of the field. The pitches stand in a ring, so that a path between any two of them
// passes through no other.
import ../../share/features { Feature, pitch_has }
import ../../share/pitches { Border, Pitch }
import ../../src/field { Ground }
import ./things { FeatureIcon }

// Both are percentages of the picture.
data Point { x: F64, y: F64 }

table center(pitch: Pitch) -> Point {
  1 => Point { x: 28.0, y: 81.0 }
  2 => Point { x: 15.0, y: 42.0 }
  3 => Point { x: 50.0, y: 16.0 }
  4 => Point { x: 85.0, y: 42.0 }
  5 => Point { x: 72.0, y: 81.0 }
}

pub fn pitch_name(ground: Ground, pitch: Pitch) -> Text { ground.signs[pitch - 1].name }

// Draws a path for each border, in red if it's `troubled`.
// Its children are each an `OnPitch` or an `OnBorder`.
pub view FieldMap(ground: Ground, troubled: [Border] = [], children: view()) {
  <div>
    <div class="map light">
      <svg aria-hidden="true">
        for border in ground.borders key (border.low, border.high) {
          (from, to) = (center(border.low), center(border.high))
          <line
            class="border"
            class.troubled={troubled.has(border)}
            x1="{from.x}%"
            y1="{from.y}%"
            x2="{to.x}%"
            y2="{to.y}%"
          />
        }
      </svg>
      children()
    </div>
    if not ground.features.is_empty() { <MapKey/> }
  </div>
}

// On a phone, a pitch only has room for icons, and there's no hovering over one to read it.
view MapKey() {
  <p class="row map-key muted">
    for feature in Feature.all {
      <span><FeatureIcon feature={feature}/>{feature.label}</span>
    }
  </p>
}

pub view OnPitch(ground: Ground, pitch: Pitch, children: view()) {
  <div class="pitch" style.left="{center(pitch).x}%" style.top="{center(pitch).y}%">
    <span class="sign">"{pitch} · {pitch_name(ground, pitch)}"</span>
    <div class="features">
      for feature in Feature.all if pitch_has(ground.features, pitch, feature) {
        <span role="img" aria-label="{feature.label} on {pitch_name(ground, pitch)}">
          <FeatureIcon feature={feature}/>
        </span>
      }
    </div>
    children()
  </div>
}

pub view OnBorder(border: Border, children: view()) {
  (from, to) = (center(border.low), center(border.high))

  <div class="halfway" style.left="{(from.x + to.x) / 2.0}%" style.top="{(from.y + to.y) / 2.0}%">
    children()
  </div>
}

// There are five colors, numbered from 0.
pub view Tent(color: Int) {
  <svg class="tent canvas-{color}" viewBox="-38 -56 120 58" aria-hidden="true">
    <path d="M0-54h46L80 0H-36z"/>
    <path d="M0-54h46L80 0H36z" fill="black" opacity="0.16"/>
    <path d="M0-38 13 0h-26z" fill="#33291f"/>
  </svg>
}
