// What the person has set up. It's kept in the browser, and every change goes through here.
import calls
import json { Json }
import storage
import extra/undo
import ./advice { Suggestion }
import ./arrangement { Arrangement }
import ./circuit { balance }
import ./ore { Ore }
import ./plant { Duty, Name, Plant, Refusal, Tank }
import ./pumps { Limits }
import ./sample { sample_ore, sample_plant }
import ./score { Target }

data Setup { plant: Plant, ore: Ore }
Setup is Json

const first_setup = Setup { plant: sample_plant, ore: sample_ore }

var history = undo.History<Setup>.new()

// Undo would erase another tab's work, so the history ends when one makes a change.
live saved = storage.slot("setup", first_setup, on.outside_change: @history.clear())

// The target is a question that's asked of the plant and not a part of it, so it's kept apart.
live saved_target = storage.slot<Target>("target", 27.0)

pub live target = @saved_target.value
pub live plant = @saved.value.plant
pub live ore = @saved.value.ore
pub live outcome = balance(@ore, Arrangement.of(@plant))
pub live overloads = @plant.limits.overloads(@outcome)

pub live can_undo = @history.can_undo()
pub live can_redo = @history.can_redo()
pub live is_unreadable = @saved.is_unreadable
pub live is_sample = @saved.value == first_setup

// Makes a change as one step for Undo. A change that comes to nothing isn't a step.
fn change<E>(make_change: pure fn(edit Setup) fails E) {
  before = @saved.change(it => {
    was = copy it
    make_change(edit it)
    was
  })

  if @saved.value != before { @history.record(before) }
}

pub fn move_tank(name: Str, duty: Duty, next: Text? = none) {
  change(it => it.plant.move(name, duty, next))
}

pub fn bring_back(name: Str) { change(it => it.plant.bring_back(name)) }

pub fn add_tank(tank: Tank) { change(it => it.plant.add(tank)) }

// A form saves a whole record, so it's refused if that has changed since the form last showed it.
const changed_elsewhere = "Another tab has just changed this. Check it, and save again."

pub fn edit_tank(name: Str, entered: calls.Edit<Tank>, new_name: Name) {
  change(it => {
    stored = it.plant.tanks.first_where(tank => tank.name == name) else fail Refusal.no_such_tank
    tank = Tank { ..entered.over(stored.as_entered(), changed_elsewhere), name: new_name }
    it.plant.replace(name, tank)
  })
}

pub fn remove_tank(name: Str) { change(it => it.plant.remove(name)) }

pub fn edit_ore(entered: calls.Edit<Ore>) {
  change(it => it.ore = entered.over(it.ore, changed_elsewhere))
}

pub fn edit_limits(entered: calls.Edit<Limits>) {
  change(it => it.plant.set_limits(entered.over(it.plant.limits, changed_elsewhere)))
}

// Another tab may have changed the plant since this was suggested, and then it no longer holds.
pub fn follow(suggestion: Suggestion) {
  change(it => {
    if it.plant == suggestion.from and it.ore == suggestion.ore { it.plant = suggestion.to }
  })
}

pub fn restore_sample() { change(it => it = first_setup) }

// This tab may have missed another's change, and reading that ends the history.
fn newest_setup() -> Setup {
  @saved.read_again()
  @saved.value
}

pub fn go_back() {
  var setup = newest_setup()
  if @history.undo(edit setup) { @saved.set(setup) }
}

pub fn go_forward() {
  var setup = newest_setup()
  if @history.redo(edit setup) { @saved.set(setup) }
}

pub fn set_target(purity: Target) { @saved_target.set(purity) }
