// The button that makes or takes back a promise, and what making it would lead to.
import widgets/dialog
import ../../share/features { Feature }
import ../../src/plans
import ../../src/suggestions { Offer }
import ../../src/weekends { PartyDetails }
import ./clash_count { count_of_clashes }

pub view PromiseButton(party: PartyDetails, need: Feature, offers: [Offer]) {
  live is_promised = party.promises.has(need)
  live fewest_clashes = offers.first_where(offer => offer.need == need)?.fewest_clashes

  // This asks first, or a second press of Promise would undo the first.
  fn take_back() {
    is_sure = await dialog.confirm(
      "Take back the promise of {need.phrase} from {party.name}?",
      accept: "Yes, take it back",
      decline: "Keep it",
      is_destructive: true,
    )

    if is_sure { await Server.plans.set_promise(party.id, need, false) }
  }

  if not @is_promised and @fewest_clashes is none {
    <small class="cost muted">"Can't be promised"</small>
    return
  }
  <button
    class="small"
    aria-label={
      if @is_promised {
        "Take back {need.phrase} from {party.name}"
      } else {
        "Promise {party.name} {need.phrase}"
      }
    }
    on.click={
      if @is_promised {
        await take_back()
      } else {
        await Server.plans.set_promise(party.id, need, true)
      }
    }
  >
    if @is_promised { "Take back" } else { "Promise" }
  </button>
  if @fewest_clashes is some(count) {
    <small class="cost muted">"{count_of_clashes(count)} if promised"</small>
  }
}
