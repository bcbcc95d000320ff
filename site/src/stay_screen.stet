// One of a camper's stays.
import calls
import router
import widgets/dialog
import ../../share/calendar { weekend_name }
import ../../src/stays { Stay }
import ./layout { Shell }
import ./stay_stage

view StayScreen(id: Text) at "/stays/{id}" in Shell {
  live stay = await Server.stays.one(id)

  <title>"Your stay"</title>
  <header>
    <hgroup><h1>{weekend_name(@stay.friday)}</h1><p>{@stay.name}</p></hgroup>
    <a class="button ghost" href="/">"All your stays"</a>
    if not @stay.is_over { <WithdrawButton stay={@stay}/> }
  </header>
  <Signpost stay={@stay}/>
}

view Signpost(stay: Stay) {
  live stage = stay_stage.of(stay)

  <hgroup class="banner light" aria-live="polite">
    <h2>{@stage.title}</h2>
    <p>{@stage.detail}</p>
  </hgroup>
}

view WithdrawButton(stay: Stay) {
  live decision = calls.deciding_on(stay)
  live is_canceled = stay.status is :canceled

  fn is_sure() -> Bool {
    await dialog.confirm(
      "Cancel your stay on {weekend_name(stay.friday)}?",
      detail: "Your answers will be deleted, and your place may go to someone else.",
      accept: "Yes, cancel it",
      decline: "Keep it",
      is_destructive: true,
    )
  }

  <button
    class="ghost"
    on.click={
      if @is_canceled or await is_sure() {
        await Server.stays.withdraw(@decision.seen)
        router.push("/")
      }
    }
  >
    if @is_canceled { "Remove from your stays" } else { "Cancel this stay" }
  </button>
}
