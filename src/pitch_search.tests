import ../share/pitches { all_borders, pitch_count }

const row = all_borders.filter(border => border.high == border.low + 1)
const with_dog = Party { answers: Answers { brings: [:dog] } }
const minds_dogs = Party { answers: Answers { minds: [:dog] } }

test "a dog is kept from those who mind it by the one party that doesn't" {
  expect suggest(row, [], [minds_dogs, with_dog, minds_dogs, Party {}, minds_dogs])
    == [1, 5, 2, 4, 3]
}

test "pins are kept even where they make a clash" {
  parties = [Party { ..with_dog, pin: 3 }, Party { ..minds_dogs, pin: 2 }]
  expect suggest(row, [], parties) == [3, 2]
  expect clashes(row, parties, [3, 2]) == [Clash { bringer: 0, minder: 1, thing: :dog }]
}

test "each thing clashes once in each direction, and nobody clashes with themselves" {
  fussy = Party { answers: Answers { brings: [:dog, :dog, :music], minds: [:dog, :music] } }
  expect clashes(row, [fussy, fussy], [2, 1]).size == 4
  expect clashes(row, [fussy, fussy], [1, 3]).is_empty()
}

test "parties are spread out, but aren't moved from a confirmed pitch except to avoid a clash" {
  expect suggest(row, [], [Party {}, Party {}, Party {}]) == [1, 3, 5]
  expect suggest(row, [], [Party { confirmed: 4 }, Party { confirmed: 3 }]) == [4, 3]
  expect suggest(
    row,
    [],
    [Party { ..with_dog, confirmed: 4 }, Party { ..minds_dogs, confirmed: 3 }],
  ) == [1, 3]
}

const hook_ups = [1, 2].map(pitch => PitchFeature { pitch, feature: :hook_up })
const needs_hook_up = Party { answers: Answers { needs: [:hook_up] } }

test "a need counts for less than a clash or a move, and for more than room" {
  expect suggest(row, hook_ups, [needs_hook_up, needs_hook_up]) == [1, 2]
  expect suggest(row, hook_ups, [Party { ..needs_hook_up, confirmed: 4 }]) == [4]
  fussy = Party { answers: Answers { brings: [:dog], minds: [:dog], needs: [:hook_up] } }
  expect suggest(row, hook_ups, [fussy, fussy]) == [1, 3]
}

test "a promise is kept on whichever pitch avoids a clash, and even if none does" {
  (evans, ann) =
    (Party { ..with_dog, promises: [:hook_up] }, Party { ..minds_dogs, promises: [:hook_up] })
  expect suggest(row, hook_ups, [Party { ..evans, confirmed: 2 }, Party { ..minds_dogs, pin: 3 }])
    == [1, 3]
  expect suggest(row, hook_ups, [evans, ann]) == [1, 2]
  expect suggest(row, hook_ups, [evans, ann, ann]) is none
  expect suggest(row, hook_ups, [Party { ..ann, pin: 3 }]) is none
}

test "no parties need no pitches, and six can't be placed" {
  expect suggest(row, [], [])?.size == 0
  expect suggest(row, [], List.filled(6, Party {})) is none
}

// Every list of `size` numbers from `low` to 5.
fn every_list(size: Int, low: Int) -> List<List<Int>> {
  base = pitch_count - low + 1
  List.filled_by(base.pow(size), code => List.filled_by(size, i => code / base.pow(i) % base + low))
}

test "however up to five parties are pinned, they can be placed unless two pins share a pitch" {
  for pins in every_list(each(0..6), 0) {
    parties = pins.map(pin => Party { pin: Pitch.of(pin) })
    is_shared = all_pitches.any(pitch => pins.count(pin => pin == pitch) > 1)
    expect allowed_arrangements([], parties).is_empty() == is_shared
  }
}

// Counts border by border, where the code goes party by party.
fn plain_count(borders: [Border], parties: [Party], arrangement: [Int]) -> Int {
  borders.sum(border => {
    (some(i), some(j)) = (arrangement.find(border.low), arrangement.find(border.high)) else return 0
    (a, b) = (parties[i].answers, parties[j].answers)
    Thing.all.count(it => a.brings.has(it) and b.minds.has(it))
      + Thing.all.count(it => b.brings.has(it) and a.minds.has(it))
  })
}

// The clashes, moves, unmet needs and pairs side by side, or none if the arrangement isn't allowed.
fn plain_score(
  borders: [Border],
  features: [PitchFeature],
  parties: [Party],
  arrangement: [Int],
) -> (Int, Int, Int, Int)? {
  if Set.of(arrangement).size != parties.size { return none }
  var moves = 0, unmet = 0
  for i, party in parties {
    there = features.filter(it => it.pitch == arrangement[i]).map(it => it.feature)
    if party.pin is some(pin) and pin != arrangement[i] { return none }
    if party.promises.any(it => not there.has(it)) { return none }
    if party.confirmed is some(pitch) and pitch != arrangement[i] { moves += 1 }
    unmet += party.answers.tidied().needs.count(it => not there.has(it))
  }

  beside = borders.count(it => [it.low, it.high].all(pitch => arrangement.has(pitch)))
  (plain_count(borders, parties, arrangement), moves, unmet, beside)
}

fn picked<T: Owned + Copy + Equal>(items: [T], bits: u16) -> List<T> {
  items.filter(item => (bits >> (items.find(item) else never)) & 1 == 1)
}

const all_features =
  all_pitches.flat_map(pitch => Feature.all.map(feature => PitchFeature { pitch, feature }))

test "the suggestion is as good as the best that a plain search finds, ties and all" (
  drawn: List<Party>,
  border_bits: u16,
  feature_bits: u16,
) {
  (borders, features) = (picked(all_borders, border_bits), picked(all_features, ~feature_bits))

  // Drawn pins and promises often can't be kept together, so each kind is also left out.
  (has_pins, has_promises) = (each(true, false), each(true, false))
  var parties = drawn.first_items(pitch_count).list()
  for edit party in parties {
    if not has_pins { party.pin = none }
    if not has_promises { party.promises.clear() }
  }

  scores = every_list(parties.size, 1).filter_map(it => plain_score(borders, features, parties, it))
  best = suggest(borders, features, parties)
  expect best.map(it => clashes(borders, parties, it).size) == scores.min().map(score => score.0)
  if best is some(pitches) {
    expect plain_score(borders, features, parties, pitches.map(it => Int(it))) == scores.min()
  }
}
