// What the person has set up. It's kept in the browser, and every change goes through here.
import json { Json }
import storage
import ./arrangement { Arrangement }
import ./circuit { balance }
import ./ore { Ore }
import ./plant { Duty, Plant }
import ./sample { sample_ore, sample_plant }

data Setup { plant: Plant, ore: Ore }
Setup is Json

const first_setup = Setup { plant: sample_plant, ore: sample_ore }

live saved = storage.slot("setup", first_setup)

pub live plant = @saved.value.plant
pub live ore = @saved.value.ore
pub live outcome = balance(@ore, Arrangement.of(@plant))

pub fn move_tank(name: Str, duty: Duty, next: Text? = none) {
  @saved.change(it => it.plant.move(name, duty, next))
}
