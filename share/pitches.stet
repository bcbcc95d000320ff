// The five pitches, and the borders that they can share.
import json { Json }

pub const pitch_count = 5

pub type Pitch = Int where 1 <= it <= pitch_count

pub const all_pitches: List<Pitch> = [1, 2, 3, 4, 5]

// Two pitches that adjoin. Each pair can be written only one way, so a border can't be one-sided.
pub data Border { low: Pitch, high: Pitch } where low < high

pub Border is Json

pub const all_borders: List<Border> = all_pitches.flat_map(low => {
  all_pitches.filter_map(high => if low < high { Border { low, high } } else { none })
})

pub fn adjoin(borders: [Border], a: Pitch, b: Pitch) -> Bool {
  claim result == any border in borders {
    (border.low, border.high) == (a, b) or (border.low, border.high) == (b, a)
  }

  borders.any(border => border.low == min(a, b) and border.high == max(a, b))
}
