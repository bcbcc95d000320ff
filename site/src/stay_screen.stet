// One of a camper's stays.
import calls
import router
import widgets/dialog
import ../../share/calendar { weekend_name }
import ../../share/features { Feature }
import ../../share/sentences { speak_to_the_farm }
import ../../src/questionnaire
import ../../src/stays { Stay }
import ./answers_form { AnswersForm }
import ./layout { Shell }
import ./needs { NeedList, NeedRow }
import ./stay_stage

view StayScreen(id: Text) at "/stays/{id}" in Shell {
  live stay = await Server.stays.one(id)
  live saved = await Server.questionnaire.saved(id)

  <title>"Your stay"</title>
  <div class="stack letter">
    <header class="row spread">
      <hgroup><h1>{weekend_name(@stay.friday)}</h1><p>{@stay.name}</p></hgroup>
      <div class="row">
        <a class="button" href="/stays">"All your stays"</a>
        if not @stay.is_over { <WithdrawButton stay={@stay}/> }
      </div>
    </header>
    <Signpost stay={@stay}/>
    if @saved is some(answers) and not answers.needs.is_empty() {
      <OwnNeeds needs={answers.needs} promises={@stay.promises}/>
    }
    <AnswersForm id={id} saved={@saved} is_closed={@stay.is_over or @stay.status is :canceled}/>
  </div>
}

view Signpost(stay: Stay) {
  live stage = stay_stage.of(stay)

  <hgroup class="banner light" aria-live="polite">
    if @stage is (:pitched | :unsettled) and stay.pitch is some(pitch) {
      <h2 class="signpost">"Pitch {pitch.number} · {pitch.sign.name}"</h2>
      <p>{@stage.detail} <br/> {pitch.sign.directions}</p>
    } else {
      <h2>{@stage.title}</h2>
      <p>{@stage.detail}</p>
    }
  </hgroup>
}

view OwnNeeds(needs: [Feature], promises: [Feature]) {
  <section class="card stack">
    <h2>"What you need"</h2>
    <NeedList>
      for need in needs { <NeedRow need={need} is_promised={promises.has(need)}/> }
    </NeedList>
  </section>
}

view WithdrawButton(stay: Stay) {
  live decision = calls.deciding_on(stay)
  live is_canceled = stay.status is :canceled

  fn is_sure() -> Bool {
    await dialog.confirm(
      "Cancel your stay on {weekend_name(stay.friday)}?",
      detail: "Your answers will be deleted, and your place may go to someone else.",
      accept: "Yes, cancel it",
      decline: "Keep it",
      is_destructive: true,
    )
  }

  if stay.has_begun {
    <p class="muted">{speak_to_the_farm}</p>
    return
  }
  <button
    class="ghost"
    on.click={
      if @is_canceled or await is_sure() {
        await Server.stays.withdraw(@decision.seen)
        router.push("/stays")
      }
    }
  >
    if @is_canceled { "Remove from your stays" } else { "Cancel this stay" }
  </button>
}
