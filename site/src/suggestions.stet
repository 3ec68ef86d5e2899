// The panel of reassignments that would do better than the board as it stands.
import ./figures
import ./flag { what_is_changing, why_unsettled }
import ./session
import ./study
import ./suggestion_card { SuggestionCard }
import ./summary { summary, way_out }

pub view Suggestions() {
  live out = session.plant.column(:out)

  <section id="advice" class="panel" tabindex="-1">
    <h2>
      match @out[..] {
        [] => "Suggestions"
        [tank] => "Suggestions while {tank.name} is out"
        else => "Suggestions while {@out.size} tanks are out"
      }
    </h2>
    if what_is_changing(session.outcome) is some(changing) {
      <p class="alert danger" role="alert">
        "This arrangement doesn't settle. {changing} {why_unsettled(session.outcome)}"
      </p>
    }
    if study.current is some(done) {
      <p class="caption" role="status">
        {summary(done, session.target, not study.suggestions.is_empty())}
        if study.tank_to_idle is some(idling) {
          " {way_out(idling, session.target)} "
          <button class="link" on.click={show_row_to_idle()}>
            "See its row in the outage table."
          </button>
        }
      </p>
      <ol>
        // A card lasts only as long as its moves, so a press on it can't end on other moves.
        for index, suggestion in study.suggestions key suggestion.moves() {
          <SuggestionCard suggestion={suggestion} letter={figures.letter(index)}/>
        }
      </ol>
    } else {
      <p class="caption" role="status">"Trying every arrangement…"</p>
    }
  </section>
}

fn show_row_to_idle() {
  Window.focus("tank-to-idle")
  Window.scroll_to("tank-to-idle")
}
