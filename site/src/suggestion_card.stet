// One suggestion, and the guards that keep its Apply to the moves that stood beside it. They rely
// on the panel, which keys each card by its moves.
import ./advice { Suggestion }
import ./loss { describe_loss }
import ./session

pub view SuggestionCard(suggestion: Suggestion, letter: Str) {
  live score = suggestion.score

  // A finger's click goes to whatever is under it as it lifts, which may not be where it landed.
  var was_pressed = false

  <li
    class="suggestion"
    on.pointerdown={@was_pressed = true}
    on.pointercancel={@was_pressed = false}
    on.click={@was_pressed = false}
  >
    <span class="letter" aria-hidden="true">{letter}</span>
    <div class="body">
      <ul class="moves">
        for move in suggestion.moves() key move.tank.name {
          <li>
            <b>{move.tank.name}</b>
            " from "
            <span class="duty-{move.tank.duty.name}">{move.tank.duty.name}</span>
            " to "
            <span class="duty-{move.to.name}">{move.to.name}</span>
          </li>
        }
      </ul>
      <p class="result">
        <span><b>"{@score.purity}%"</b> " pure"</span>
        <span><b>"{@score.recovery}%"</b> " recovered"</span>
        <span>{describe_loss(suggestion, session.outcome)}</span>
      </p>
    </div>
    // The press leaves the focus where it is. Taking it would take a typed target too, and change
    // the list before the click. That waits until the moves are made.
    <button
      class="small"
      aria-label="Apply suggestion {letter}"
      on.mousedown={event.prevent_default()}
      on.click={if @was_pressed or not event.touch { apply(suggestion) }}
    >
      "Apply"
    </button>
  </li>
}

// The list changes as soon as one is applied, so the second half of a double click would apply
// whichever had taken its place.
action apply(suggestion: Suggestion) {
  skip if running

  session.follow(suggestion)
  Window.focus("advice")
  await sleep(400ms)
}
