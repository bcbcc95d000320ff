// The questionnaire.
import drafts
import editing { Draft }
import widgets/toasts
import ../../share/answers { Answers, Thing }
import ../../share/features { Feature }
import ../../src/questionnaire
import ./things { FeatureIcon, ThingIcon }

pub view AnswersForm(id: Str, saved: Answers?, is_closed: Bool = false, on.saved) {
  live shown = saved else Answers {}
  var draft = Draft.of(@shown)

  <form
    edits={edit @draft}
    key={id}
    on.submit={
      await Server.questionnaire.save(id, form)
      toasts.show("Diolch! The answers are saved.", kind: :success)
      await on.saved()
    }
  >
    <fieldset disabled={is_closed}>
      <legend>"What are you bringing?"</legend>
      <ThingTicks verb="Bring" ticked={edit @draft.brings}/>
    </fieldset>
    <fieldset class="minds" disabled={is_closed}>
      <legend>"What would bother you next door?"</legend>
      <ThingTicks verb="Mind" ticked={edit @draft.minds}/>
    </fieldset>
    <fieldset disabled={is_closed}>
      <legend>"What do you need from your pitch?"</legend>
      <Ticks choices={Feature.all}>
        view tick(need) {
          <input
            type="checkbox"
            aria-label="Need {need.phrase}"
            value={need}
            checked={edit @draft.needs}
          />
          <FeatureIcon feature={need}/>
          {need.label}
        }
      </Ticks>
    </fieldset>
    <div>
      <label>
        "Anything else the farm should know?"
        <textarea value={edit @draft.note} disabled={is_closed}></textarea>
      </label>
    </div>
    <drafts.Autosave name="answers {id}"/>
    if not is_closed {
      <div class="row">
        <button class="primary">"Save answers"</button>
        <small class="muted">"Other campers never see these answers."</small>
      </div>
    }
  </form>
}

view ThingTicks(verb: Str, edit ticked: Draft<List<Thing>>) {
  <Ticks choices={Thing.all}>
    view tick(thing) {
      <input
        type="checkbox"
        aria-label="{verb} {thing.phrase}"
        value={thing}
        checked={edit @ticked}
      />
      <ThingIcon thing={thing}/>
      {thing.label}
    }
  </Ticks>
}

// A tile for each choice. Its caller draws the box, since a generic view can't take a list's draft.
view Ticks<T: Copy + Owned>(choices: [T], tick: view(T)) {
  <div class="ticks">
    for i, choice in choices key i { <label class="tick">tick(choice)</label> }
  </div>
}
