// What a pitch can have, and so what a party can need or be promised.
import json { Json }
import ./pitches { Pitch }

pub table Feature | label: Str         | phrase: Str {
  hook_up         | "Electric hook-up" | "an electric hook-up"
  level_ground    | "Level ground"     | "level ground"
  van_room        | "Room for a van"   | "room for a van"
}

// One thing that one pitch has.
pub data PitchFeature { pitch: Pitch, feature: Feature }

pub PitchFeature is Json

pub fn pitch_has(features: [PitchFeature], pitch: Pitch, feature: Feature) -> Bool {
  features.has(PitchFeature { pitch, feature })
}

pub fn has_all(features: [PitchFeature], pitch: Pitch, wanted: [Feature]) -> Bool {
  claim result == every feature in wanted { features.has(PitchFeature { pitch, feature }) }

  wanted.all(feature => pitch_has(features, pitch, feature))
}

// Those of `wanted` that the pitch doesn't have.
pub fn lacking(features: [PitchFeature], pitch: Pitch, wanted: [Feature]) -> List<Feature> {
  claim every feature: Feature {
    result.has(feature)
      == (wanted.has(feature) and not features.has(PitchFeature { pitch, feature }))
  }

  wanted.filter(feature => not pitch_has(features, pitch, feature))
}
