// The questionnaire.
import drafts
import editing { Draft }
import widgets/toasts
import ../../share/answers { Answers, Thing }
import ../../share/features { Feature }
import ../../src/questionnaire
import ./things { FeatureIcon, ThingIcon }

pub view AnswersForm(id: Str, saved: Answers?, is_closed: Bool = false, on.saved) {
  live shown = saved else Answers {}
  var draft = Draft.of(@shown)

  <form
    edits={edit @draft}
    key={id}
    on.submit={
      await Server.questionnaire.save(id, form)
      toasts.show("Diolch! The answers are saved.", kind: :success)
      await on.saved()
    }
  >
    <fieldset disabled={is_closed}>
      <legend>"What are you bringing?"</legend>
      <Ticks verb="Bring" ticked={edit @draft.brings}/>
    </fieldset>
    <fieldset class="minds" disabled={is_closed}>
      <legend>"What would bother you next door?"</legend>
      <Ticks verb="Mind" ticked={edit @draft.minds}/>
    </fieldset>
    <fieldset disabled={is_closed}>
      <legend>"What do you need from your pitch?"</legend>
      <NeedTicks ticked={edit @draft.needs}/>
    </fieldset>
    <div>
      <label>
        "Anything else the farm should know?"
        <textarea value={edit @draft.note} disabled={is_closed}></textarea>
      </label>
    </div>
    <drafts.Autosave name="answers {id}"/>
    if not is_closed {
      <div class="row">
        <button class="primary">"Save answers"</button>
        <small class="muted">"Other campers never see these answers."</small>
      </div>
    }
  </form>
}

view Ticks(verb: Str, edit ticked: Draft<List<Thing>>) {
  <div class="ticks">
    for thing in Thing.all {
      <label class="tick">
        <input
          type="checkbox"
          aria-label="{verb} {thing.phrase}"
          value={thing}
          checked={edit @ticked}
        />
        <ThingIcon thing={thing}/>
        {thing.label}
      </label>
    }
  </div>
}

view NeedTicks(edit ticked: Draft<List<Feature>>) {
  <div class="ticks">
    for need in Feature.all {
      <label class="tick">
        <input type="checkbox" aria-label="Need {need.phrase}" value={need} checked={edit @ticked}/>
        <FeatureIcon feature={need}/>
        {need.label}
      </label>
    }
  </div>
}
