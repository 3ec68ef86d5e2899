// The reassignments that would do better than the board as it stands.
import ./advice { Suggestion }
import ./circuit { Balance }
import ./figures { tenths }
import ./idling { Idling }
import ./score { Percent }
import ./session
import ./study
import ./survey { Survey }

pub view Suggestions() {
  live out = session.plant.column(:out)

  <section id="advice" class="panel" tabindex="-1">
    <h2>
      match @out[..] {
        [] => "Suggestions"
        [tank] => "Suggestions while {tank.name} is out"
        else => "Suggestions while {@out.size} tanks are out"
      }
    </h2>
    if what_is_changing(session.outcome) is some(changing) {
      <p class="alert danger" role="alert">
        "This arrangement doesn't settle. {changing} {why_unsettled(session.outcome)}"
      </p>
    }
    if study.current is some(done) {
      <p class="caption" role="status">
        {summary(done)}
        if study.tank_to_idle is some(idling) {
          " {way_out(idling)} "
          <button class="link" on.click={show_row_to_idle()}>
            "See its row in the outage table."
          </button>
        }
      </p>
      <ol>
        // A card lasts only as long as its moves, so a press on it can't end on other moves.
        for index, suggestion in study.suggestions key suggestion.moves() {
          <SuggestionCard suggestion={suggestion} letter={figures.letter(index)}/>
        }
      </ol>
    } else {
      <p class="caption" role="status">"Trying every arrangement…"</p>
    }
  </section>
}

fn what_is_changing(outcome: Balance) -> Str? {
  // It names all that's still changing, and blames nothing that has settled.
  claim (result is none) == outcome.is_settled
  claim if result is some(words) {
    words.contains("copper") != outcome.has_copper_settled()
      and words.contains("rock") != outcome.has_rock_settled()
  }

  match try outcome.changing {
    :copper => "The copper that's sent back is still changing."
    :rock => "The rock that's sent back is still changing."
    :both => "The copper and the rock that are sent back are both still changing."
  }
}

fn why_unsettled(outcome: Balance) -> Str {
  claim not result.contains("copper") and not result.contains("rock")

  if outcome.banks.cleaner.is_froth_full(outcome.last.rougher.froth) {
    "The cleaner's froth is full, so what it can't lift keeps coming back."
  } else {
    "So little of what floats can leave as concentrate that it keeps going round."
  }
}

// Only the working tanks' duties are surveyed, so a sentence that gives up has to say so.
const all_working = "with all these tanks working"

fn summary(done: Survey) -> Text {
  if done.subject.kinds.is_empty() {
    return "No tank is in service, so there's nothing to arrange."
  }

  if what_ruled_out(done.is_narrowed_by_piping(), done.census.overloaded > 0) is some(cause) {
    return summary_within(done, cause)
  }

  if done.trials.is_empty() {
    return "Nothing can run {all_working}. No arrangement of them settles and makes a concentrate."
  }

  (target, has_better) = (session.target, not study.suggestions.is_empty())
  match (done.reaches(target), has_better) {
    (true, true) => "Each meets {target}%, and is the best for its number of moves."
    (true, false) => "Leave it as it is. Nothing that meets the {target}% target recovers more."
    (false, true) => "No arrangement that settles reaches {target}% {all_working}. Each is the best trade of purity and recovery for its moves."
    (false, false) => "No arrangement that settles reaches {target}% {all_working}, and none is a better trade of purity and recovery than this one."
  }
}

table what_ruled_out(piping: Bool, pumps: Bool) -> Str? {
  true  | true  => "The piping and the pumps' limits"
  true  | false => "The piping"
  false | true  => "The pumps' limits"
  false | false => none
}

// With other pipes or pumps these tanks might do better, so no sentence may say that they couldn't.
fn summary_within(done: Survey, cause: Str) -> Text {
  if done.trials.is_empty() {
    return "Nothing can run {all_working}. {cause} ruled arrangements out, and none is left that settles and makes a concentrate."
  }

  (target, has_better) = (session.target, not study.suggestions.is_empty())
  verdict = match (done.reaches(target), has_better) {
    (true, true) => "Each meets {target}%, and is the best that can run for its number of moves."
    (true, false) =>
      "Leave it as it is. Nothing that can run and meets the {target}% target recovers more."
    (false, true) => "No arrangement that can run reaches {target}% {all_working}. Each is the best trade of purity and recovery for its moves."
    (false, false) => "No arrangement that can run reaches {target}% {all_working}, and none is a better trade of purity and recovery than this one."
  }

  "{verdict} {cause} ruled some arrangements out."
}

fn way_out(idling: Idling) -> Text {
  Idling { name, moves, score } = idling
  also = if moves == 0 { "" } else { " and making {moves.with_noun("more move", "more moves")}" }
  verdict = if score.meets(session.target) { "meets" } else { "misses" }
  "Idling {name}{also} gives {score.purity}% pure and {score.recovery}% recovered, which {verdict} the target."
}

fn show_row_to_idle() {
  Window.focus("tank-to-idle")
  Window.scroll_to("tank-to-idle")
}

// The list changes as soon as one is applied, so the second half of a double click would apply
// whichever had taken its place.
action apply(suggestion: Suggestion) {
  skip if running

  session.follow(suggestion)
  Window.focus("advice")
  await sleep(400ms)
}

view SuggestionCard(suggestion: Suggestion, letter: Str) {
  live score = suggestion.score

  // A finger's click goes to whatever is under it as it lifts, which may not be where it landed.
  var was_pressed = false

  <li
    on.pointerdown={@was_pressed = true}
    on.pointercancel={@was_pressed = false}
    on.click={@was_pressed = false}
  >
    <span class="letter" aria-hidden="true">{letter}</span>
    <div class="body">
      <ul class="moves">
        for move in suggestion.moves() key move.tank.name {
          <li>
            <b>{move.tank.name}</b>
            " from "
            <span class="duty-{move.tank.duty.name}">{move.tank.duty.name}</span>
            " to "
            <span class="duty-{move.to.name}">{move.to.name}</span>
          </li>
        }
      </ul>
      <p class="result">
        <span><b>"{@score.purity}%"</b> " pure"</span>
        <span><b>"{@score.recovery}%"</b> " recovered"</span>
        <span>{loss(suggestion, session.outcome)}</span>
      </p>
    </div>
    // The press leaves the focus where it is. Taking it would take a typed target too, and change
    // the list before the click. That waits until the moves are made.
    <button
      class="small"
      aria-label="Apply suggestion {letter}"
      on.mousedown={event.prevent_default()}
      on.click={if @was_pressed or not event.touch { apply(suggestion) }}
    >
      "Apply"
    </button>
  </li>
}

fn loss(suggestion: Suggestion, present: Balance) -> Text {
  // The loss is called the same just when both it and the recovery are shown as the same.
  claim (result == "loses the same")
    == (present.is_settled
      and tenths(suggestion.copper_lost) == tenths(present.copper_lost())
      and suggestion.score.recovery == tenths(present.recovery()))

  lost = tenths(suggestion.copper_lost)
  if not present.is_settled { return "loses {lost} t/day" }
  more = lost - tenths(present.copper_lost())
  if more == 0.0 {
    return slight_change(suggestion.score.recovery - tenths(present.recovery()))
  }

  if more > 0.0 { "loses {more} t/day more" } else { "saves {-more} t/day" }
}

// Two losses that show as the same tenth may still be told apart by their recoveries.
fn slight_change(recovery_gained: Percent) -> Str {
  if recovery_gained < 0.0 { return "loses under 0.1 t/day more" }
  if recovery_gained > 0.0 { "saves under 0.1 t/day" } else { "loses the same" }
}
