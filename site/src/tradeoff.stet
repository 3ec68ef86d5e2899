// A map of every arrangement that can run: purity across, and recovery up.
import ./axis { Axis }
import ./figures { exact, tenths }
import ./preview
import ./score { Score, Target }
import ./session
import ./study
import ./survey { Survey, Trial }

const width = 400.0
const height = 290.0
const left = 34.0
const right = 362.0
const top = 24.0
const bottom = 254.0
const flag_radius = 8.5

live frontier = study.current?.frontier() else []
live present = Score.of(session.outcome)

// The chart holds these and no more. Poor arrangements go down to no recovery at all, and would
// squeeze the good ones into a corner.
live landmarks = @frontier + [@present].filter_map(it => it)

// No concentrate is purer than the mineral itself. This axis doesn't follow the suggestions, since
// it would then move under the pointer that's setting the target.
live across =
  axis_for(@landmarks.map(it => exact(it.purity)) + [session.ore.mineral_grade], left, right)

live up = {
  scores = @landmarks + study.suggestions.map(it => it.score)
  axis_for(scores.map(it => exact(it.recovery)), bottom, top)
}

live target_x = @across.place(exact(session.target)).clamp(left, right)

// It spans at least ten points, so that its ticks are whole numbers.
fn axis_for(percentages: [F64], from: F64, to: F64) -> Axis {
  most = max(percentages.max() else 100.0, 10.0)
  Axis.around(min(percentages.min() else 0.0, most - 10.0), most, 7, from, to)
}

// A score that's off the chart is shown at its edge.
fn x_of(score: Score) -> F64 { @across.place(exact(score.purity)).clamp(left, right) }
fn y_of(score: Score) -> F64 { @up.place(exact(score.recovery)).clamp(top, bottom) }

// A finger is sliding once it has gone this many pixels to one side, and less far up or down. By
// then the browser has decided not to scroll.
const least_slide = 16.0

// A finger points at a target as it lands, before anyone knows that it isn't scrolling. So that
// target waits until the finger lifts or slides. If it scrolls, the browser cancels it instead.
type Finger = away | landed(at: PointerEvent, aim: Target?) | sliding(from: Target)

pub view Tradeoff() {
  var finger = Finger.away

  // A field holds on to what's typed in it, and would later take that as the target. So each choice
  // on the chart or the slider gives the field a new key.
  var choices = 0

  fn choose(purity: Target) {
    if @finger is :landed(at, _) {
      @finger = :landed(at, purity)
    } else {
      session.set_target(purity)
      @choices += 1
    }
  }

  // The finger isn't scrolling, so the target that was waiting is chosen.
  fn go_on(next: Finger) {
    if replace(edit @finger, next) is :landed(_, some(purity)) { choose(purity) }
  }

  <section
    id="tradeoff"
    class="panel"
    on.pointerdown={@finger = if event.touch or event.pen { :landed(event, none) } else { :away }}
    on.pointerup={go_on(:away)}
    on.pointercancel={
      if @finger is :sliding(from) { session.set_target(from) }
      @finger = :away
    }
  >
    <h2>"Purity against copper lost"</h2>
    <p class="caption">"Each dot is an arrangement that can run. The line is the best trade."</p>
    // If the section heard moves as well as presses, it would take the pointer from the chart.
    <div
      on.pointermove={
        if @finger is :landed(at, _) and is_slide(at, event) { go_on(:sliding(session.target)) }
      }
    >
      <Chart on.aim={choose(value)}/>
      <div class="target">
        <label for="typed-target">"Purity target"</label>
        <input
          type="range"
          min="0"
          max={@across.high}
          step="0.1"
          aria-label="Purity target"
          value={session.target}
          on.input={choose(value)}
        />
        // It waits for Enter or for the focus to leave, or 101 would set 1 and 10 on its way.
        <input
          key={@choices}
          id="typed-target"
          inputmode="decimal"
          autocomplete="off"
          aria-label="Purity target, in tenths from 0 to 100"
          value={session.target}
          on.change={session.set_target(value)}
        />
        <b>"%"</b>
      </div>
    </div>
    <p class="caption census">
      if study.current is some(done) { {census(done)} } else { "Trying…" }
    </p>
  </section>
}

fn is_slide(from: PointerEvent, to: PointerEvent) -> Bool {
  (sideways, upright) = ((to.client_x - from.client_x).abs(), (to.client_y - from.client_y).abs())
  to.id == from.id and sideways > max(upright, least_slide)
}

fn census(done: Survey) -> Text {
  (unsettled, overloaded) = (done.census.unsettled, done.census.overloaded)
  var tried = "Tried {done.census.allowed.with_noun("arrangement", "arrangements")}"
  if done.is_narrowed_by_piping() { tried.add(" that the piping allows") }

  var left_out = List<Text>()
  if unsettled > 0 {
    left_out.push("{unsettled.with_commas()} that didn't settle")
  }

  if overloaded > 0 {
    left_out.push("{overloaded.with_noun("that was", "that were")} overloaded")
  }

  if left_out.is_empty() { "{tried}." } else { "{tried}, and left out {left_out.join(" and ")}." }
}

view Chart(on.aim: Target) {
  var is_dragging = false

  fn aim(x: F64) {
    if Target.of(tenths(@across.figure_at(x))) is some(purity) { on.aim(purity) }
  }

  <svg
    viewBox="0 0 {width} {height}"
    role="img"
    aria-label="Purity and recovery of every arrangement that can run"
    on.pointerdown={@is_dragging = event.button == 0}
    on.pointermove={if @is_dragging { aim(event.x * width / event.width) }}
    on.pointerup={
      if @is_dragging { aim(event.x * width / event.width) }
      @is_dragging = false
    }
    on.pointercancel={@is_dragging = false}
  >
    <rect class="zone" x={@target_x} y={top} width={right - @target_x} height={bottom - top}/>
    <Grid/>
    if study.current is some(done) { <path class="dots" d={dots(done.trials, @across, @up)}/> }
    <path class="frontier" d={steps(@frontier, @across, @up)}/>
    <TargetLine/>
    for index, suggestion in study.suggestions key index {
      <Flag x={x_of(suggestion.score)} y={y_of(suggestion.score)} index={index}/>
    }
    <Markers/>
  </svg>
}

// One path draws them all, and dots that would fall on the same spot are drawn once.
fn dots(trials: [Trial], across: Axis, up: Axis) -> Text {
  var spots = Set<(Int, Int)>(), path = ""
  for trial in trials {
    (purity, recovery) = (exact(trial.score.purity), exact(trial.score.recovery))
    if not (across.has(purity) and up.has(recovery)) { continue }
    (x, y) = (across.place(purity), up.place(recovery))
    if spots.add((x.to_int_clamped(), y.to_int_clamped())) { path.add("M{x} {y}h0") }
  }

  path
}

// At each purity, the line is as high as the best recovery that's at least that pure.
fn steps(frontier: [Score], across: Axis, up: Axis) -> Text {
  var path = ""
  for score in frontier {
    (x, y) = (across.place(exact(score.purity)), up.place(exact(score.recovery)))
    path.add(if path.is_empty() { "M{x} {y}" } else { "H{x}V{y}" })
  }

  path
}

view Grid() {
  live fed_a_day = 24.0 * session.ore.copper(session.outcome.feed.mineral)

  for i, recovery in @up.ticks() key i {
    y = @up.place(recovery)
    <line class="rule" x1={left} x2={right} y1={y} y2={y}/>
    <text class="recovery end" x={left - 6.0} y={y + 4.0}>"{recovery.to_fixed(0)}"</text>
    <text class="lost" x={right + 6.0} y={y + 4.0}>
      {figures.amount(@fed_a_day * (100.0 - recovery) / 100.0)}
    </text>
  }
  for i, purity in @across.ticks() key i {
    <text class="purity middle" x={@across.place(purity)} y={bottom + 15.0}>
      "{purity.to_fixed(0)}"
    </text>
  }
  <text class="title" x="0" y="11">"Recovery, %"</text>
  <text class="title end" x={width} y="11">"Copper lost, t/day"</text>
  <text class="title middle" x={(left + right) / 2.0} y={height - 4.0}>"Purity, % Cu"</text>
}

view TargetLine() {
  live is_near_edge = @target_x > right - 50.0

  <line class="target-line" x1={@target_x} x2={@target_x} y1={top} y2={bottom}/>
  <text
    class="target-name"
    class.end={@is_near_edge}
    x={@target_x}
    dx={if @is_near_edge { -5 } else { 5 }}
    y={bottom - 6.0}
  >
    "Target"
  </text>
}

// Suggestions are often close together, so their letters stand in a row, each on a stalk. The row
// ends inside the chart, clear of the right axis's labels.
view Flag(x: F64, y: F64, index: Size) {
  live spots = study.suggestions.map(it => x_of(it.score))
  live place_in_row =
    @spots.count(other => other < x) + @spots[..min(index, @spots.size)].count(other => other == x)
  live latest_start = right - flag_radius - 20.0 * F64(@spots.size - 1)
  live flag_x = min(x + 4.0, @latest_start) + 20.0 * F64(@place_in_row)
  live flag_y = max(y - 24.0, top)

  <g class="flag">
    <line x1={x} y1={y} x2={@flag_x} y2={@flag_y}/>
    <circle class="spot" cx={x} cy={y} r="3"/>
    <circle cx={@flag_x} cy={@flag_y} r={flag_radius}/>
    <text class="middle" x={@flag_x} y={@flag_y + 4.0}>{figures.letter(index)}</text>
  </g>
}

view Markers() {
  if @present is some(score) {
    <circle
      class="now"
      class.overloaded={not session.overloads.is_empty()}
      cx={x_of(score)}
      cy={y_of(score)}
      r="6"
    />
    <text class="now-name end" x={x_of(score) - 9.0} y={min(y_of(score) + 15.0, bottom - 4.0)}>
      "Now"
    </text>
  }
  if preview.is_active and Score.of(preview.outcome) is some(score) {
    <circle class="ghost" cx={x_of(score)} cy={y_of(score)} r="7"/>
  }
}
