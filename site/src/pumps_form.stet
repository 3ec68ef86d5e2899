// The dialog in which the pumps' limits are set.
import calls
import editing { Draft }
import ./form_dialog { FormDialog }
import ./pumps { Limits }
import ./session

pub view PumpsDialog(on.close) {
  <FormDialog form_id="pumps-form" aria-labelledby="pumps-title" on.close={on.close()}>
    <PumpsForm on.close={on.close()}/>
  </FormDialog>
}

view PumpsForm(on.close) {
  var draft = Draft.of(session.plant.limits)

  fn save(change: calls.Edit<Limits>) {
    session.edit_limits(change)
    on.close()
  }

  <form id="pumps-form" edits={edit @draft} key="pumps" on.submit={save(form)}>
    <h2 id="pumps-title">"Pump limits"</h2>
    <p class="muted">
      "The most solids that each pump can send back. Leave one blank for no limit."
    </p>
    <label>
      "Scavenger froth, t/h"
      <input inputmode="decimal" value={edit @draft.scavenger_froth} autofocus/>
    </label>
    <label>"Cleaner tail, t/h" <input inputmode="decimal" value={edit @draft.cleaner_tail}/></label>
    <footer>
      <button type="button" on.click={on.close()}>"Cancel"</button>
      <button class="primary">"Save"</button>
    </footer>
  </form>
}
