// The reassignments that would do better than the board as it stands.
import ./advice { Suggestion }
import ./figures
import ./flag { what_is_changing, why_unsettled }
import ./loss { describe_loss }
import ./session
import ./study
import ./summary { summary, way_out }

pub view Suggestions() {
  live out = session.plant.column(:out)

  <section id="advice" class="panel" tabindex="-1">
    <h2>
      match @out[..] {
        [] => "Suggestions"
        [tank] => "Suggestions while {tank.name} is out"
        else => "Suggestions while {@out.size} tanks are out"
      }
    </h2>
    if what_is_changing(session.outcome) is some(changing) {
      <p class="alert danger" role="alert">
        "This arrangement doesn't settle. {changing} {why_unsettled(session.outcome)}"
      </p>
    }
    if study.current is some(done) {
      <p class="caption" role="status">
        {summary(done, session.target, not study.suggestions.is_empty())}
        if study.tank_to_idle is some(idling) {
          " {way_out(idling, session.target)} "
          <button class="link" on.click={show_row_to_idle()}>
            "See its row in the outage table."
          </button>
        }
      </p>
      <ol>
        // A card lasts only as long as its moves, so a press on it can't end on other moves.
        for index, suggestion in study.suggestions key suggestion.moves() {
          <SuggestionCard suggestion={suggestion} letter={figures.letter(index)}/>
        }
      </ol>
    } else {
      <p class="caption" role="status">"Trying every arrangement…"</p>
    }
  </section>
}

fn show_row_to_idle() {
  Window.focus("tank-to-idle")
  Window.scroll_to("tank-to-idle")
}

// The list changes as soon as one is applied, so the second half of a double click would apply
// whichever had taken its place.
action apply(suggestion: Suggestion) {
  skip if running

  session.follow(suggestion)
  Window.focus("advice")
  await sleep(400ms)
}

view SuggestionCard(suggestion: Suggestion, letter: Str) {
  live score = suggestion.score

  // A finger's click goes to whatever is under it as it lifts, which may not be where it landed.
  var was_pressed = false

  <li
    on.pointerdown={@was_pressed = true}
    on.pointercancel={@was_pressed = false}
    on.click={@was_pressed = false}
  >
    <span class="letter" aria-hidden="true">{letter}</span>
    <div class="body">
      <ul class="moves">
        for move in suggestion.moves() key move.tank.name {
          <li>
            <b>{move.tank.name}</b>
            " from "
            <span class="duty-{move.tank.duty.name}">{move.tank.duty.name}</span>
            " to "
            <span class="duty-{move.to.name}">{move.to.name}</span>
          </li>
        }
      </ul>
      <p class="result">
        <span><b>"{@score.purity}%"</b> " pure"</span>
        <span><b>"{@score.recovery}%"</b> " recovered"</span>
        <span>{describe_loss(suggestion, session.outcome)}</span>
      </p>
    </div>
    // The press leaves the focus where it is. Taking it would take a typed target too, and change
    // the list before the click. That waits until the moves are made.
    <button
      class="small"
      aria-label="Apply suggestion {letter}"
      on.mousedown={event.prevent_default()}
      on.click={if @was_pressed or not event.touch { apply(suggestion) }}
    >
      "Apply"
    </button>
  </li>
}
