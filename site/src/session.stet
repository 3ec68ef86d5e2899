// What the person has set up. It's kept in the browser, and every change goes through here.
import json { Json }
import storage
import ./advice { Suggestion }
import ./arrangement { Arrangement }
import ./circuit { balance }
import ./ore { Ore }
import ./plant { Duty, Plant }
import ./sample { sample_ore, sample_plant }
import ./score { Target }

data Setup { plant: Plant, ore: Ore }
Setup is Json

const first_setup = Setup { plant: sample_plant, ore: sample_ore }

live saved = storage.slot("setup", first_setup)

// The target is a question that's asked of the plant and not a part of it, so it's kept apart.
live saved_target = storage.slot<Target>("target", 27.0)

pub live target = @saved_target.value
pub live plant = @saved.value.plant
pub live ore = @saved.value.ore
pub live outcome = balance(@ore, Arrangement.of(@plant))

pub fn move_tank(name: Str, duty: Duty, next: Text? = none) {
  @saved.change(it => it.plant.move(name, duty, next))
}

// Another tab may have changed the plant since this was suggested, and then it no longer holds.
pub fn follow(suggestion: Suggestion) {
  @saved.change(it => {
    if it.plant == suggestion.from and it.ore == suggestion.ore { it.plant = suggestion.to }
  })
}

pub fn set_target(purity: Target) { @saved_target.set(purity) }
