import json

fn three_tanks() -> Plant {
  var plant = Plant()
  plant.add(Tank { name: "A", volume: 100, duty: :rougher })
  plant.add(Tank { name: "B", volume: 50, duty: :rougher })
  plant.add(Tank { name: "C", volume: 20, duty: :cleaner })
  plant
}

fn names_by_column(plant: Plant) -> List<Text> {
  Duty.all.map(duty => plant.column(duty).map(tank => "{tank.name}").join(""))
}

test "a tank that's given a new duty leaves its old one" {
  var plant = three_tanks()
  plant.assign("A", :out)
  plant.assign("C", :scavenger)
  expect names_by_column(plant) == ["B", "C", "", "A"]
}

test "a tank goes ahead of the one that's named, or last" {
  var plant = three_tanks()
  plant.put_before("B", "A")
  expect names_by_column(plant) == ["BA", "", "C", ""]
  plant.put_before("B", none)
  expect names_by_column(plant) == ["AB", "", "C", ""]
}

test "two tanks can't share a name" {
  var plant = three_tanks()
  twin = Tank { name: "A", volume: 5, duty: :cleaner }
  expect plant.add(twin) fails Refusal.name_taken
  expect plant.replace("B", twin) fails Refusal.name_taken
  plant.replace("A", twin)
  expect names_by_column(plant) == ["B", "", "AC", ""]
}

test "a name reads the same however it's spaced, cased or accented" {
  gap = each(" ", "  ", "\t", "\u{a0}", " \u{200b} ")
  unseen = each("", "\u{200b}", "\u{ad}", "\u{feff}")
  word = each("Célula", "CÉLULA", "ce\u{301}lula")
  expect as_read("{unseen}{word}{unseen}{gap}5{gap}") == "célula 5"
  expect as_read("{unseen}{gap}") == ""
}

expect Set.of(["Tank 1 1", "Tank 11", "Tank 1-1", "Tánk 11"].map(as_read)).size == 4

test "a tank's own name can be respelled" {
  var plant = three_tanks()
  plant.replace("A", Tank { name: "a", volume: 100, duty: :rougher })
  expect names_by_column(plant) == ["aB", "", "C", ""]
}

test "a saved plant whose names read alike is still read, and its tanks can be resized" {
  var plant = json.decode<Plant>(json.encode(three_tanks()).replace(`"C"`, `"a"`))
  plant.replace("a", Tank { name: "a", volume: 25, duty: :cleaner })
  expect plant.tanks.map(tank => tank.volume) == [100, 50, 25]
}

test "a tank that has been removed can't be changed" {
  var plant = three_tanks()
  plant.remove("B")
  expect plant.replace("B", Tank { name: "B", volume: 5, duty: :out }) fails Refusal.no_such_tank
  expect names_by_column(plant) == ["A", "", "C", ""]
}

test "the eleventh tank is refused" {
  var plant = Plant()
  for number in 1..=10 { plant.add(Tank { name: "T{number}", volume: 5, duty: :out }) }
  expect plant.add(Tank { name: "T11", volume: 5, duty: :out }) fails Refusal.no_room
}

test "saved text that gives a tank two duties isn't read" {
  saved = json.encode(three_tanks())
  expect json.try_decode<Plant>(saved) == three_tanks()
  expect json.try_decode<Plant>(saved.replace(`"C"`, `"A"`)) is none
}

fn with_a_fixed_cleaner() -> Plant {
  var plant = three_tanks()
  piping = Piping { rougher: false, scavenger: false }
  plant.replace("C", Tank { name: "C", volume: 20, duty: :cleaner, piping })
  plant
}

test "a tank isn't moved to a duty that it isn't piped for, even by way of being out" {
  var plant = with_a_fixed_cleaner()
  expect plant.move("C", :rougher, "A") fails NotPiped { duty: :rougher, .. }
  expect plant == with_a_fixed_cleaner()
  plant.move("C", :out, none)
  expect plant.move("C", :scavenger, none) fails NotPiped { duty: :scavenger, .. }
  plant.move("C", :cleaner, none)
  expect plant == with_a_fixed_cleaner()
}

test "saved text isn't read if a tank is piped for nothing, or not for its duty" {
  saved = json.encode(with_a_fixed_cleaner())
  expect json.try_decode<Plant>(saved) == with_a_fixed_cleaner()
  expect json.try_decode<Plant>(saved.replace(`"duty":"cleaner"`, `"duty":"rougher"`)) is none

  drained = json.encode(with_a_fixed_cleaner().with_out("C"))
  expect json.try_decode<Plant>(drained) is not none
  expect json.try_decode<Plant>(drained.replace(`"cleaner":true`, `"cleaner":false`)) is none
}

test "a plant that was saved before there was piping is piped for everything, with no limits" {
  plant = json.decode<Plant>(`{"tanks":[{"name":"A","volume":100,"duty":"cleaner"}]}`)
  expect plant.tanks[0].piping == Piping { rougher: true, scavenger: true, cleaner: true }
  expect plant.limits == Limits { scavenger_froth: none, cleaner_tail: none }
}

fn last_duties(plant: Plant) -> List<Duty?> { plant.tanks.map(tank => tank.last_duty) }

test "a tank remembers the latest duty that it left, until it's at work again" {
  var plant = three_tanks()
  plant.move("C", :out, none)
  plant.move("C", :out, "A")
  expect last_duties(plant) == [some(:cleaner), none, none]
  plant.move("C", :scavenger, none)
  expect last_duties(plant) == [none, none, none]
  plant.replace("C", Tank { name: "C", volume: 20, duty: :out })
  plant.replace("C", Tank { name: "D", volume: 25, duty: :out })
  expect last_duties(plant) == [none, none, some(:scavenger)]
  plant.replace("D", Tank { name: "D", volume: 25, duty: :rougher })
  expect last_duties(plant) == [none, none, none]
}

test "saved text isn't read if a working tank has a last duty, or if that duty is no work" {
  plant = three_tanks().with_out("C")
  saved = json.encode(plant)
  expect json.try_decode<Plant>(saved) == plant
  expect json.try_decode<Plant>(saved.replace(`"duty":"out"`, `"duty":"rougher"`)) is none
  expect json.try_decode<Plant>(saved.replace(`"last_duty":"cleaner"`, `"last_duty":"out"`)) is none
}
