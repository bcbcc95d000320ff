// Works out who should camp where. An arrangement is a list with a pitch for each party, in the
// parties' order. There are at most 120, so all of them are tried.
import ../share/answers { Answers, Thing }
import ../share/features { Feature, PitchFeature, has_all, pitch_has }
import ../share/pitches { Border, Pitch, adjoin, all_pitches }

// All that the search knows of a party. `confirmed` is the pitch that it has already been told of.
pub data Party {
  answers: Answers = Answers {},
  pin: Pitch? = none,
  promises: List<Feature> = [],
  confirmed: Pitch? = none,
}

// One party brings a thing that its neighbor minds. Both go by their place in the list of parties.
pub data Clash { bringer: Size, minder: Size, thing: Thing }

// Every party has a pitch to itself, which keeps its pin and its promises.
pub spec fn is_allowed(features: [PitchFeature], parties: [Party], arrangement: [Pitch]) -> Bool {
  arrangement.size == parties.size and shares_no_pitch(arrangement) and every i in 0..parties.size {
    (parties[i].pin is none or parties[i].pin == arrangement[i])
      and every promise in parties[i].promises { pitch_has(features, arrangement[i], promise) }
  }
}

spec fn shares_no_pitch(arrangement: [Pitch]) -> Bool {
  every i in 0..arrangement.size {
    every j in 0..i { arrangement[i] != arrangement[j] }
  }
}

// It's allowed, and no other that's allowed has fewer clashes.
pub spec fn is_best(
  borders: [Border],
  features: [PitchFeature],
  parties: [Party],
  arrangement: [Pitch],
) -> Bool {
  is_allowed(features, parties, arrangement) and every other: List<Pitch> {
    if is_allowed(features, parties, other) {
      clashes(borders, parties, arrangement).size <= clashes(borders, parties, other).size
    }
  }
}

// Gives none only if no arrangement is allowed. Of those with the fewest clashes, it prefers the
// one that moves the fewest parties from a confirmed pitch, then the one with the fewest unmet
// needs, and then the one with the most room.
pub fn suggest(borders: [Border], features: [PitchFeature], parties: [Party]) -> List<Pitch>? {
  claim terminates
  claim never panics except ["deep recursion"]
  claim if result is some(best) { is_best(borders, features, parties, best) }
  claim every other: List<Pitch> {
    if is_allowed(features, parties, other) { result is not none }
  }

  allowed_arrangements(features, parties).min_by(
    arrangement => (
      clashes(borders, parties, arrangement).size,
      move_count(parties, arrangement),
      unmet_count(features, parties, arrangement),
      borders.count(border => arrangement.has(border.low) and arrangement.has(border.high)),
    )
  )
}

pub fn allowed_arrangements(features: [PitchFeature], parties: [Party]) -> List<List<Pitch>> {
  claim terminates
  claim every arrangement in result { is_allowed(features, parties, arrangement) }
  claim every arrangement: List<Pitch> {
    if is_allowed(features, parties, arrangement) { result.has(arrangement) }
  }

  last = parties.last() else return [[]]
  rest = parties[..parties.size - 1]

  // allow(deep-input): It goes one level down for each of at most five parties.
  starts = allowed_arrangements(features, rest)
  prove every arrangement: List<Pitch> {
    if is_allowed(features, parties, arrangement) {
      is_allowed(features, rest, arrangement[..rest.size])
        and arrangement == arrangement[..rest.size] + [arrangement[rest.size]]
    }
  }

  with_one_more(starts, all_pitches.filter(pitch => suits(features, last, pitch)))
}

fn suits(features: [PitchFeature], party: Party, pitch: Pitch) -> Bool {
  (party.pin is none or party.pin == pitch) and has_all(features, pitch, party.promises)
}

// Each way to add one more party to each of these arrangements, on one of `pitches`.
fn with_one_more(starts: [List<Pitch>], pitches: [Pitch]) -> List<List<Pitch>> {
  claim every start in starts {
    every pitch: Pitch {
      if not start.has(pitch) and pitches.has(pitch) { result.has(start + [pitch]) }
    }
  }

  starts.flat_map(start => {
    pitches.filter(pitch => not start.has(pitch)).map(pitch => start + [pitch])
  })
}

// Lists each clash once.
pub fn clashes(borders: [Border], parties: [Party], arrangement: [Pitch]) -> List<Clash> {
  require arrangement.size == parties.size
  claim every clash: Clash {
    result.has(clash) == is_clash(borders, parties, arrangement, clash)
  }

  claim result.all_distinct(clash => clash)

  var found = List<Clash>()
  for bringer in 0..parties.size {
    for minder in 0..parties.size {
      invariant found.all_distinct(clash => clash)
      invariant every clash: Clash {
        found.has(clash)
          == (is_clash(borders, parties, arrangement, clash)
            and (clash.bringer, clash.minder) < (bringer, minder))
      }

      if not adjoin(borders, arrangement[bringer], arrangement[minder]) { continue }
      things = bothersome(parties[bringer].answers, parties[minder].answers)
      found += things.map(thing => Clash { bringer, minder, thing })
    }
  }

  found
}

fn bothersome(bringer: Answers, minder: Answers) -> List<Thing> {
  claim result.all_distinct(thing => thing)
  claim every thing: Thing {
    result.has(thing) == (bringer.brings.has(thing) and minder.minds.has(thing))
  }

  Thing.all.filter(thing => bringer.brings.has(thing) and minder.minds.has(thing))
}

pub spec fn is_clash(
  borders: [Border],
  parties: [Party],
  arrangement: [Pitch],
  clash: Clash,
) -> Bool {
  Clash { bringer, minder, thing } = clash
  bringer < parties.size
    and minder < parties.size
    and arrangement.size == parties.size
    and adjoin(borders, arrangement[bringer], arrangement[minder])
    and parties[bringer].answers.brings.has(thing)
    and parties[minder].answers.minds.has(thing)
}

fn move_count(parties: [Party], arrangement: [Pitch]) -> Int {
  var count = 0
  for i, party in parties {
    if party.confirmed is some(pitch) and arrangement.get(i) != pitch { count += 1 }
  }

  count
}

fn unmet_count(features: [PitchFeature], parties: [Party], arrangement: [Pitch]) -> Int {
  require arrangement.size == parties.size

  var count = 0
  for i, party in parties {
    count += Feature.all.count(
      need => party.answers.needs.has(need) and not pitch_has(features, arrangement[i], need)
    )
  }

  count
}
