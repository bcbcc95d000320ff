// The field: what each pitch is called, what it has, and which ones adjoin.
import calls { Edit }
import server/backend { Staff, Tx }
import ../share/calendar { weekend_name }
import ../share/features { PitchFeature }
import ../share/pitches { Border, Pitch, all_borders, all_pitches, pitch_count }
import ./access
import ./feasibility
import ./roles { Role }
import ./rules
import ./state { PitchName, Sign, State }

// `signs` has one for each pitch, in order.
pub data Ground { signs: List<Sign>, borders: List<Border>, features: List<PitchFeature> }
  where signs.size == pitch_count

// These are Welsh for oak, stream, hill, meadow and orchard.
table first_name(pitch: Pitch) -> PitchName {
  1 => "Derwen"
  2 => "Nant"
  3 => "Bryn"
  4 => "Dôl"
  5 => "Perllan"
}

pub fn sign_of(db: State, pitch: Pitch) -> Sign {
  claim if db.signs.row(pitch) is some(row) { result == row }

  db.signs.get(pitch) else Sign { name: first_name(pitch) }
}

export query ground(_staff: Staff, db: State) -> Ground {
  Ground {
    signs: all_pitches.map(pitch => sign_of(db, pitch)),
    borders: db.borders,
    features: db.features,
  }
}

// allow(mass-assignment): The farmer is meant to set every part of a sign.
export mutation set_sign(staff: Staff, edit db: State, pitch: Pitch, change: Edit<Sign>) -> Sign {
  access.check_farmer(staff)
  sign = change.over(sign_of(db, pitch))
  db.signs.put(pitch, sign)
  sign
}

// The borders are kept in one order, so that two lists of the same ones are equal.
// allow(mass-assignment): A border is only its two pitches.
export mutation set_adjoining(staff: Staff, edit db: State, border: Border, adjoins: Bool) {
  claim succeeds == (staff.role >= Role.farmer.rank())
  claim if succeeds {
    every other: Border {
      db.borders.has(other) == if other == border { adjoins } else { (old db).borders.has(other) }
    }
  }

  access.check_farmer(staff)
  db.borders =
    all_borders.filter(other => if other == border { adjoins } else { db.borders.has(other) })
}

// allow(mass-assignment): `item` is only a pitch and a feature.
export mutation set_feature(
  staff: Staff,
  edit db: State,
  edit tx: Tx,
  item: PitchFeature,
  is_there: Bool,
) {
  claim if succeeds {
    every other: PitchFeature {
      db.features.has(other) == if other == item { is_there } else { (old db).features.has(other) }
    }
  }

  claim identical(db, State { ..old db, features: db.features })
  claim if succeeds { rules.weekends_stay_keepable(old db, db, old tx.now) }

  access.check_farmer(staff)
  db.features.retain(other => other != item)
  if is_there {
    db.features.push(item)
  } else if feasibility.first_broken(db, tx.now) is some(friday) {
    fail calls.invalid(
      "Without that, the pins and promises for {weekend_name(friday)} couldn't all be kept."
    )
  }

  proof feasibility.asking_no_more_is_safe(old db, db)
}
