// Surveys the plant in the background, and derives the advice from what it finds.
import ./advice { Suggestion, advise }
import ./session
import ./survey { Subject, Survey }

// Few enough that a drag stays smooth meanwhile.
const arrangements_at_a_time = 250

// Only finished surveys are kept here.
var surveys: List<Frozen<Survey>> = []

live subject = Subject.of(session.ore, session.plant)

// This is none until the survey has finished, so nothing is ever suggested from an outdated one.
pub live current = @surveys.first_where(it => it.subject == @subject)

pub live suggestions: List<Suggestion> = if @current is some(done) {
  advise(done, session.plant, session.target)
} else {
  []
}

task keep_surveyed {
  restart on @subject

  var work = Survey(@subject)
  while not work.is_done() {
    await sleep(1ms)
    work.advance(arrangements_at_a_time)
  }

  @surveys = [Frozen.of(work)]
}
