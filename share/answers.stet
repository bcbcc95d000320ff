// What the questionnaire asks.
import json { Json }
import ./features { Feature }

// Something that one party may bring, and another may mind.
pub table Thing | label: Str       | phrase: Str {
  dog           | "Dog"            | "a dog"
  campfire      | "Campfire"       | "a campfire"
  early_start   | "Early start"    | "an early start"
  late_night    | "Late night"     | "a late night"
  children      | "Young children" | "young children"
  music         | "Music"          | "music"
  barbecue      | "Barbecue"       | "a barbecue"
  generator     | "Generator"      | "a generator"
}

pub type Note = Text where it.char_count() <= 300, "Keep the note to 300 characters."

pub data Answers {
  brings: List<Thing> = [],
  minds: List<Thing> = [],
  needs: List<Feature> = [],
  note: Note = "",
}

// The whole of it is for its party to see and set, so it is sent just as it is saved.
pub Answers is Json

// Lists each thing once, in the questionnaire's order, so that the same ticks are always equal.
pub fn Answers.tidied(self) -> Answers {
  claim every thing: Thing { result.brings.has(thing) == @brings.has(thing) }
  claim every thing: Thing { result.minds.has(thing) == @minds.has(thing) }
  claim every need: Feature { result.needs.has(need) == @needs.has(need) }

  Answers {
    brings: Thing.all.filter(thing => @brings.has(thing)),
    minds: Thing.all.filter(thing => @minds.has(thing)),
    needs: Feature.all.filter(need => @needs.has(need)),
    note: @note,
  }
}
