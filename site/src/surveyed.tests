import ./helpers { piped, plant_of, survey_of, with_limits }
import ./pumps { Limits }
import ./sample { Example, sample_ore }

test "a survey serves the same tanks on other duties, and no other tanks, piping, pumps or ore" {
  surveys = [Frozen.of(survey_of(sample_ore, plant_of([(130, :rougher), (20, :cleaner)])))]
  same_tanks = plant_of([(20, :scavenger), (50, :out), (130, :cleaner)])
  expect Surveyed.find(surveys, sample_ore, same_tanks)?.plant == same_tanks
  expect Surveyed.find(surveys, Example.rich.ore(), same_tanks) is none
  expect Surveyed.find(surveys, sample_ore, piped(same_tanks, "rs rsc rsc")) is none
  limited = with_limits(same_tanks, Limits { cleaner_tail: 5.0 })
  expect Surveyed.find(surveys, sample_ore, limited) is none
  expect Surveyed.find(surveys, sample_ore, same_tanks.with_out("T1")) is none
  expect Surveyed.find(surveys, sample_ore, plant_of([(130, :rougher), (21, :cleaner)])) is none
}

test "a survey isn't used until it has tried its last arrangement" {
  plant = plant_of([(130, :rougher), (20, :cleaner)])
  var survey = Survey(Subject.of(sample_ore, plant))
  survey.advance(8)
  expect Surveyed.find([Frozen.of(survey)], sample_ore, plant) is none
  survey.advance(1)
  expect Surveyed.find([Frozen.of(survey)], sample_ore, plant) is not none
}
