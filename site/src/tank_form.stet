// The dialog in which a tank is added or changed.
import calls
import editing { Draft }
import form_state
import unicode
import ./form_dialog { FormDialog }
import ./plant { Duty, Name, Plant, Refusal, Tank, as_read, max_tanks }
import ./session

// `replacing` is the name that the tank has now, or none if it's a new one.
data Job { start: Tank, replacing: Text? }

var job: Job? = none

pub fn open_new() {
  @job = Job {
    start: Tank { name: unused_name(session.plant), volume: 50, duty: :out },
    replacing: none,
  }
}

pub fn open(tank: Tank) { @job = Job { start: tank, replacing: tank.name } }

fn unused_name(plant: Plant) -> Name {
  var number = plant.tanks.size + 1
  while plant.has_one_like("Tank {number}") { number += 1 }
  "Tank {number}"
}

pub view TankDialog() {
  if @job is some(job) {
    <FormDialog form_id="tank-form" aria-labelledby="tank-title" on.close={close()}>
      <TankForm job={job}/>
    </FormDialog>
  }
}

view TankForm(job: Job) {
  // The form follows the saved tank, so that it doesn't undo what another tab does meanwhile.
  live saved = session.plant.tanks.first_where(tank => job.replacing == tank.name) else job.start
  var draft = Draft.of(@saved.as_entered())
  var problem: Text? = none

  fn save(change: calls.Edit<Tank>) {
    entered = form_state.typed(change)
    if as_read(entered.name).is_empty() {
      @problem = "Give the tank a name."
      return
    }

    name: Name = unicode.trim(entered.name)
    {
      if job.replacing is some(old_name) {
        session.edit_tank(old_name, change, name)
      } else {
        session.add_tank(Tank { ..entered, name })
      }
    } catch Refusal(refusal) {
      @problem = explain(refusal, name)
      return
    }

    close()
  }

  <form
    id="tank-form"
    edits={edit @draft}
    key={job.start.name}
    on.submit={save(form)}
    on.input={@problem = none}
  >
    <h2 id="tank-title">
      if job.replacing is some(name) { "Edit {name}" } else { "Add a tank" }
    </h2>
    <label>"Name" <input value={edit @draft.name} autocomplete="off" autofocus/></label>
    <label>"Volume, m³" <input inputmode="numeric" value={edit @draft.volume}/></label>
    <label>
      "Duty"
      <select value={edit @draft.duty}>
        for duty in Duty.all { <option value={duty.name}>{duty.label}</option> }
      </select>
    </label>
    <fieldset name="piping">
      <legend>"Piped for"</legend>
      <PipedFor duty={:rougher} is_piped={edit @draft.piping.rougher}/>
      <PipedFor duty={:scavenger} is_piped={edit @draft.piping.scavenger}/>
      <PipedFor duty={:cleaner} is_piped={edit @draft.piping.cleaner}/>
    </fieldset>
    if @problem is some(message) { <p class="alert danger" role="alert">{message}</p> }
    <footer>
      <button type="button" on.click={close()}>"Cancel"</button>
      <button class="primary">"Save"</button>
    </footer>
  </form>
}

view PipedFor(duty: Duty, edit is_piped: Draft<Bool>) {
  <label>
    <input type="checkbox" aria-label="Piped for {duty.name}" checked={edit @is_piped}/>
    {duty.label}
  </label>
}

fn close() { @job = none }

fn explain(refusal: Refusal, name: Str) -> Text {
  match refusal {
    :name_taken => "Another tank is already called {name}."
    :no_room => "The board holds {max_tanks} tanks at most."
    :no_such_tank => "This tank has been renamed or removed in another tab."
  }
}
