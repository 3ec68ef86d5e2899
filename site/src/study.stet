// Surveys the plant in the background, and derives the advice from what it finds.
import ./advice { Suggestion, advise }
import ./best_case { BestCase }
import ./idling { Idling, Outage, best_to_idle }
import ./session
import ./survey { Subject, Survey }
import ./surveyed { Surveyed }

// Few enough that a drag stays smooth meanwhile.
const arrangements_at_a_time = 250

// Only finished surveys are kept here.
var surveys: List<Frozen<Survey>> = []

pub live in_service = session.plant.tanks.filter(tank => tank.duty != :out)

// The plant as it is comes first, and then the plant less a tank of each kind. So when a tank does
// go out, its survey is ready.
live wanted: List<Subject> = {
  reduced =
    @in_service.sorted_by(tank => tank.volume).map(tank => session.plant.with_out(tank.name))
  ([session.plant] + reduced).map(plant => Subject.of(session.ore, plant))
}

task keep_surveyed {
  restart on @wanted

  subjects = copy @wanted
  @surveys.retain(done => subjects.has(done.subject))
  for subject in subjects {
    if @surveys.any(done => done.subject == subject) { continue }
    var work = Survey(subject)
    while not work.is_done() {
      await sleep(1ms)
      work.advance(arrangements_at_a_time)
    }

    @surveys.push(Frozen.of(work))
  }
}

live known = Surveyed.find(@surveys, session.ore, session.plant)

pub live current = @known?.survey

pub live suggestions: List<Suggestion> = if @known is some(found) {
  advise(found, session.target)
} else {
  []
}

pub live best_case = @known.map(found => BestCase.of(found, session.target))

// Those of the working tanks' outages that have been worked out so far.
pub live outages: List<Outage> = @in_service.filter_map(tank => {
  Outage.find(@surveys, session.ore, session.plant, tank.name, session.target)
})

// The best isn't known until every outage is.
pub live tank_to_idle: Idling? = if @current is some(done) and @outages.size == @in_service.size {
  best_to_idle(done.value, @outages, session.target)
} else {
  none
}
