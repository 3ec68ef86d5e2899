// The dialog in which the feed and the floating rates are supplied.
import calls
import editing { Draft }
import ./form_dialog { FormDialog }
import ./ore { Conditions, Ore }
import ./plant { Duty }
import ./sample { Example }
import ./session

pub view OreDialog(on.close) {
  <FormDialog
    form_id="ore-form"
    class="ore-dialog"
    aria-labelledby="ore-title"
    on.close={on.close()}
  >
    <OreForm on.close={on.close()}/>
  </FormDialog>
}

view OreForm(on.close) {
  var draft = Draft.of(session.ore)

  fn save(change: calls.Edit<Ore>) {
    session.edit_ore(change)
    on.close()
  }

  <form id="ore-form" edits={edit @draft} key="ore" on.submit={save(form)}>
    <h2 id="ore-title">"Ore and floating rates"</h2>
    <div class="examples">
      <span class="muted">"Fill in an example:"</span>
      for example in Example.all {
        <button type="button" class="small" on.click={@draft.set(example.ore())}>
          {example.label}
        </button>
      }
    </div>
    <fieldset>
      <legend>"Feed"</legend>
      <Field label="Dry tonnes an hour">
        <input inputmode="decimal" value={edit @draft.feed_rate} autofocus/>
      </Field>
      <Field label="Copper in the ore, %">
        <input inputmode="decimal" value={edit @draft.feed_grade}/>
      </Field>
      <Field label="Copper in the mineral, %">
        <input inputmode="decimal" value={edit @draft.mineral_grade}/>
      </Field>
    </fieldset>
    <ConditionsFields duty={:rougher} pulp={edit @draft.rougher}/>
    <ConditionsFields duty={:scavenger} pulp={edit @draft.scavenger}/>
    <ConditionsFields duty={:cleaner} pulp={edit @draft.cleaner}/>
    <Field label="Most that a cleaner's froth carries, t/h per m²">
      <input class="froth" inputmode="decimal" value={edit @draft.froth_load}/>
    </Field>
    <footer>
      <button type="button" on.click={on.close()}>"Cancel"</button>
      <button class="primary">"Save"</button>
    </footer>
  </form>
}

view ConditionsFields(duty: Duty, edit pulp: Draft<Conditions>) {
  <fieldset class="duty-{duty.name}">
    <legend>{duty.label}</legend>
    <Field label="Mineral rate, per min">
      <input class="mineral" inputmode="decimal" value={edit @pulp.mineral_rate}/>
    </Field>
    <Field label="Rock rate, per min">
      <input class="rock" inputmode="decimal" value={edit @pulp.rock_rate}/>
    </Field>
    <Field label="Solids in the pulp, %">
      <input class="solids" inputmode="decimal" value={edit @pulp.solids}/>
    </Field>
  </fieldset>
}

// A field's message is put after its label, so the box keeps the two in one cell of the grid.
view Field(label: Str, children: view()) {
  <div><label>{label} children()</label></div>
}
