// Where the farmer names the pitches, and records what each has and which ones adjoin.
import editing { Draft }
import locale
import widgets/dialog
import ../../share/features { Feature, PitchFeature }
import ../../share/pitches { Border, Pitch, adjoin, all_borders, all_pitches }
import ../../src/account
import ../../src/field { Ground }
import ../../src/state { Sign }
import ./field_map { FieldMap, OnBorder, OnPitch, Tent, pitch_name }
import ./layout { Field, Shell }

view FieldScreen() at "/field" in Shell {
  live me = await Server.account.me()
  live ground = await Server.field.ground()

  <title>"The field"</title>
  <hgroup>
    <h1>"The field"</h1>
    <p>
      if @me.is_farmer {
        "Tick the box between each two pitches that adjoin. Only neighbors can clash. Tick what each pitch has in the list."
      } else {
        "A path joins each two pitches that adjoin. Only the farmer can change them."
      }
    </p>
  </hgroup>
  <div class="with-aside">
    <FieldMap ground={@ground}>
      for pitch in all_pitches {
        <OnPitch ground={@ground} pitch={pitch}><Tent color={pitch - 1}/></OnPitch>
      }
      for border in all_borders if @me.is_farmer key (border.low, border.high) {
        <BorderBox ground={@ground} border={border}/>
      }
    </FieldMap>
    <ul class="list">
      for pitch in all_pitches {
        <PitchRow ground={@ground} pitch={pitch} may_edit={@me.is_farmer}/>
      }
    </ul>
  </div>
}

view BorderBox(ground: Ground, border: Border) {
  live adjoins =
    Server.field.set_adjoining.pending_for(border)?.adjoins else ground.borders.has(border)

  <OnBorder border={border}>
    <label class="border-box">
      <input
        type="checkbox"
        aria-label="{pitch_name(ground, border.low)} adjoins {pitch_name(ground, border.high)}"
        checked={@adjoins}
        on.change={Server.field.set_adjoining(border, checked)}
      />
      "{border.low}–{border.high}"
    </label>
  </OnBorder>
}

view PitchRow(ground: Ground, pitch: Pitch, may_edit: Bool) {
  live sign = ground.signs[pitch - 1]
  live neighbors = all_pitches
    .filter(other => adjoin(ground.borders, pitch, other))
    .map(other => pitch_name(ground, other))
  var is_editing = false

  <li>
    <span class="badge">"{pitch}"</span>
    <div>
      <strong>{@sign.name}</strong>
      <p class="neighbors">
        if @neighbors.is_empty() { "Stands alone" } else { "Beside {locale.list(@neighbors)}" }
      </p>
      <small>{@sign.directions}</small>
      for feature in Feature.all if may_edit {
        <FeatureBox ground={ground} item={PitchFeature { pitch, feature }}/>
      }
    </div>
    if may_edit {
      <button class="end" aria-label="Edit {@sign.name}" on.click={@is_editing = true}>
        "Edit"
      </button>
    }
    if @is_editing {
      <SignEditor pitch={pitch} sign={@sign} on.close={@is_editing = false}/>
    }
  </li>
}

view FeatureBox(ground: Ground, item: PitchFeature) {
  live is_there =
    Server.field.set_feature.pending_for(item)?.is_there else ground.features.has(item)

  <label class="feature-box">
    <input
      type="checkbox"
      aria-label="{pitch_name(ground, item.pitch)} has {item.feature.phrase}"
      checked={@is_there}
      on.change={Server.field.set_feature(item, checked)}
    />
    {item.feature.label}
  </label>
}

view SignEditor(pitch: Pitch, sign: Sign, on.close) {
  var draft = Draft.of(sign)

  <dialog.AlertDialog aria-label="Pitch {pitch}" on.close={on.close()}>
    <form
      edits={edit @draft}
      key={pitch}
      on.submit={
        await Server.field.set_sign(pitch, form)
        on.close()
      }
    >
      <h2>"Pitch {pitch}"</h2>
      <Field label="Name" value={edit @draft.name} required/>
      <div>
        <label>"How to find it" <textarea value={edit @draft.directions}></textarea></label>
      </div>
      <p class="muted">"Campers see both once their pitch is confirmed."</p>
      <footer>
        <button class="primary">"Save"</button>
        <button type="button" on.click={on.close()}>"Cancel"</button>
      </footer>
    </form>
  </dialog.AlertDialog>
}
