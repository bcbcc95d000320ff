// How far along a stay is, in a camper's words.
import ../../share/sentences { pitch_warning }
import ../../src/stays { Stay }

pub table Stage | tone: Literal | title: Str                | detail: Str {
  asked         | "warning"     | "Waiting for the farm"    | "The farm will let you know if there's room."
  booked        | "success"     | "You're booked"           | "Your answers help the farm to choose your pitch."
  pitched       | "success"     | "Your pitch is confirmed" | "Your pitch is confirmed. See you soon!"
  unsettled     | "warning"     | "Your pitch may change"   | pitch_warning
  canceled      | "danger"      | "Canceled by the farm"    | "Sorry, the farm can't have you that weekend."
  over          | ""            | "This weekend is over"    | "We hope to see you another time."
}

pub fn of(stay: Stay) -> Stage {
  match stay.status {
    :canceled => :canceled
    _ if stay.is_over => :over
    :asked => :asked
    :booked if stay.pitch_may_change => :unsettled
    :booked => if stay.pitch is none { :booked } else { :pitched }
  }
}
