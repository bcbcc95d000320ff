// A party's answers, and what the farm can do about its booking.
import calls
import widgets/dialog
import ../../share/features { Feature }
import ../../src/bookings
import ../../src/suggestions { Offer }
import ../../src/weekends { PartyDetails }
import ./answers_form { AnswersForm }
import ./needs { NeedList, NeedRow }
import ./promise_button { PromiseButton }
import ./things { ThingList }

// Its children go before the party's name.
pub view PartyRow(
  party: PartyDetails,
  offers: [Offer] = [],
  is_over: Bool = false,
  may_accept: Bool = false,
  children: view(),
) {
  <li class="party">
    <div class="who">
      children()
      <div>
        <h3>{party.name}</h3>
        if party.confirmed_pitch is some(pitch) {
          <p class="confirmed muted">"Confirmed: {pitch}"</p>
        }
      </div>
    </div>
    <div class="answers">
      if party.answers is some(answers) {
        <dl class="brings"><dt>"Brings"</dt><ThingList things={answers.brings} tone="success"/></dl>
        <dl class="minds"><dt>"Minds"</dt><ThingList things={answers.minds} tone="danger"/></dl>
        if not answers.needs.is_empty() {
          <Needs party={party} needs={answers.needs} offers={offers} is_over={is_over}/>
        }
        if party.could_promise_all is some(could) {
          <p class="prospect status" class.success={could} class.warning={not could}>
            {prospect(could, may_accept)}
          </p>
        }
        if not answers.note.is_blank() { <q>{answers.note}</q> }
      } else {
        <p class="status warning">"Hasn't answered"</p>
      }
    </div>
    if not is_over {
      <div class="row buttons">
        if may_accept {
          <button
            class="small"
            aria-label="Accept {party.name}"
            on.click={await Server.bookings.accept(party.id)}
          >
            "Accept"
          </button>
        }
        if not party.has_account { <AnswerButton party={party}/> }
        <CancelButton party={party}/>
      </div>
    }
  </li>
}

table prospect(could_promise_all: Bool, has_room: Bool) -> Str {
  true  | _     => "If you accept, all their needs could be promised"
  false | true  => "If you accept, their needs couldn't all be promised"
  false | false => "Their needs couldn't be promised while the field is full"
}

view Needs(party: PartyDetails, needs: [Feature], offers: [Offer], is_over: Bool) {
  <dl class="needed">
    <dt>"Needs"</dt>
    <dd>
      <NeedList>
        for need in needs {
          <NeedRow need={need} is_promised={party.promises.has(need)}>
            if party.status is :booked and not is_over {
              <PromiseButton party={party} need={need} offers={offers}/>
            }
          </NeedRow>
        }
      </NeedList>
    </dd>
  </dl>
}

view AnswerButton(party: PartyDetails) {
  var is_open = false

  <button class="small" aria-label="Answer for {party.name}" on.click={@is_open = true}>
    "Answers"
  </button>
  if @is_open {
    <dialog.Dialog class="roomy" aria-label="Their answers" on.close={@is_open = false}>
      <div class="stack">
        <div class="row">
          <p class="muted">"Answering for {party.name}"</p>
          <button class="ghost end" on.click={@is_open = false}>"Close"</button>
        </div>
        <AnswersForm id={party.id} saved={party.answers} on.saved={@is_open = false}/>
      </div>
    </dialog.Dialog>
  }
}

view CancelButton(party: PartyDetails) {
  live decision = calls.deciding_on(party.status)
  live verb = if party.status is :asked { "Decline" } else { "Cancel" }

  fn is_sure() -> Bool {
    await dialog.confirm(
      "{@verb} {party.name}?",
      detail: "This can't be undone, though you can book them afresh.",
      accept: "Yes, {@verb.lower_ascii()}",
      decline: "Keep them",
      is_destructive: true,
    )
  }

  <button
    class="small ghost"
    aria-label="{@verb} {party.name}"
    on.click={if await is_sure() { await Server.bookings.cancel(party.id, @decision.seen) }}
  >
    {@verb}
  </button>
}
