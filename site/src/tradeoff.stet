// The panel that has the chart, and the controls for the target. It reports what the pointer does
// to aiming.stet, which decides when a target is taken.
import ./aiming
import ./chart { Chart, target_at }
import ./session
import ./study
import ./survey { Survey }

pub view Tradeoff() {
  <section
    id="tradeoff"
    class="panel"
    on.pointerdown={aiming.begin_press(event)}
    on.pointerup={aiming.end_press()}
    on.pointercancel={aiming.cancel_press()}
  >
    <h2>"Purity against copper lost"</h2>
    <p class="caption">"Each dot is an arrangement that can run. The line is the best trade."</p>
    // If the section heard moves as well as presses, it would take the pointer from the chart.
    <div on.pointermove={aiming.watch_for_slide(event)}>
      <Chart
        on.pointerdown={aiming.hold_chart(event)}
        on.pointermove={aiming.drag_to(target_at(event))}
        on.pointerup={aiming.release_chart(at: target_at(event))}
        on.pointercancel={aiming.release_chart()}
      />
      <TargetFields/>
    </div>
    <p class="caption census">
      if study.current is some(done) { {census(done)} } else { "Trying…" }
    </p>
  </section>
}

view TargetFields() {
  <div class="target">
    <label for="typed-target">"Purity target"</label>
    <input
      type="range"
      min="0"
      max={chart.most_purity}
      step="0.1"
      aria-label="Purity target"
      value={session.target}
      on.input={aiming.point_at(value)}
    />
    // It waits for Enter or for the focus to leave, or 101 would set 1 and 10 on its way.
    <input
      key={aiming.field_key}
      id="typed-target"
      inputmode="decimal"
      autocomplete="off"
      aria-label="Purity target, in tenths from 0 to 100"
      value={session.target}
      on.change={aiming.take_typed(value)}
    />
    <b>"%"</b>
  </div>
}

fn census(done: Survey) -> Text {
  (unsettled, overloaded) = (done.census.unsettled, done.census.overloaded)
  var tried = "Tried {done.census.allowed.with_noun("arrangement", "arrangements")}"
  if done.is_narrowed_by_piping() { tried.add(" that the piping allows") }

  var left_out = List<Text>()
  if unsettled > 0 {
    left_out.push("{unsettled.with_commas()} that didn't settle")
  }

  if overloaded > 0 {
    left_out.push("{overloaded.with_noun("that was", "that were")} overloaded")
  }

  if left_out.is_empty() { "{tried}." } else { "{tried}, and left out {left_out.join(" and ")}." }
}
