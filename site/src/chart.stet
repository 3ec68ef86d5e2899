// A map of every arrangement that can run: purity across, and recovery up. It only draws.
import ./axis { Axis }
import ./figures { exact, tenths }
import ./preview
import ./score { Score, Target }
import ./session
import ./study
import ./survey { Trial }

const width = 400.0
const height = 290.0
const left = 34.0
const right = 362.0
const top = 24.0
const bottom = 254.0
const letter_radius = 8.5

live frontier = study.current?.frontier() else []
live present = Score.of(session.outcome)

// The chart holds these and no more. Poor arrangements go down to no recovery at all, and would
// squeeze the good ones into a corner.
live landmarks = @frontier + [@present].filter_map(it => it)

// No concentrate is purer than the mineral itself. This axis doesn't follow the suggestions, since
// it would then move under the pointer that's setting the target.
live across =
  axis_for(@landmarks.map(it => exact(it.purity)) + [session.ore.mineral_grade], left, right)

live up = {
  scores = @landmarks + study.suggestions.map(it => it.score)
  axis_for(scores.map(it => exact(it.recovery)), bottom, top)
}

live target_x = @across.place(exact(session.target)).clamp(left, right)

// It spans at least ten points, so that its ticks are whole numbers.
fn axis_for(percentages: [F64], from: F64, to: F64) -> Axis {
  most = max(percentages.max() else 100.0, 10.0)
  Axis.around(min(percentages.min() else 0.0, most - 10.0), most, 7, from, to)
}

// A score that's off the chart is shown at its edge.
fn x_of(score: Score) -> F64 { @across.place(exact(score.purity)).clamp(left, right) }
fn y_of(score: Score) -> F64 { @up.place(exact(score.recovery)).clamp(top, bottom) }

// The purity at the chart's right edge.
pub live most_purity = @across.high

// The target that's under a pointer, from one of the chart's own events.
pub fn target_at(pointer: PointerEvent) -> Target? {
  Target.of(tenths(@across.figure_at(pointer.x * width / pointer.width)))
}

pub view Chart(...svg) {
  <svg
    viewBox="0 0 {width} {height}"
    role="img"
    aria-label="Purity and recovery of every arrangement that can run"
    ...
  >
    <rect class="zone" x={@target_x} y={top} width={right - @target_x} height={bottom - top}/>
    <Grid/>
    if study.current is some(done) { <path class="dots" d={dots(done.trials, @across, @up)}/> }
    <path class="frontier" d={steps(@frontier, @across, @up)}/>
    <TargetLine/>
    for index, suggestion in study.suggestions key index {
      <SuggestionLetter x={x_of(suggestion.score)} y={y_of(suggestion.score)} index={index}/>
    }
    <Markers/>
  </svg>
}

// One path draws them all, and dots that would fall on the same spot are drawn once.
fn dots(trials: [Trial], across: Axis, up: Axis) -> Text {
  var spots = Set<(Int, Int)>(), path = ""
  for trial in trials {
    (purity, recovery) = (exact(trial.score.purity), exact(trial.score.recovery))
    if not (across.has(purity) and up.has(recovery)) { continue }
    (x, y) = (across.place(purity), up.place(recovery))
    if spots.add((x.to_int_clamped(), y.to_int_clamped())) { path.add("M{x} {y}h0") }
  }

  path
}

// At each purity, the line is as high as the best recovery that's at least that pure.
fn steps(frontier: [Score], across: Axis, up: Axis) -> Text {
  var path = ""
  for score in frontier {
    (x, y) = (across.place(exact(score.purity)), up.place(exact(score.recovery)))
    path.add(if path.is_empty() { "M{x} {y}" } else { "H{x}V{y}" })
  }

  path
}

view Grid() {
  live fed_a_day = 24.0 * session.ore.copper(session.outcome.feed.mineral)

  for i, recovery in @up.ticks() key i {
    y = @up.place(recovery)
    <line class="rule" x1={left} x2={right} y1={y} y2={y}/>
    <text class="recovery end" x={left - 6.0} y={y + 4.0}>"{recovery.to_fixed(0)}"</text>
    <text class="lost" x={right + 6.0} y={y + 4.0}>
      {figures.amount(@fed_a_day * (100.0 - recovery) / 100.0)}
    </text>
  }
  for i, purity in @across.ticks() key i {
    <text class="purity middle" x={@across.place(purity)} y={bottom + 15.0}>
      "{purity.to_fixed(0)}"
    </text>
  }
  <text class="title" x="0" y="11">"Recovery, %"</text>
  <text class="title end" x={width} y="11">"Copper lost, t/day"</text>
  <text class="title middle" x={(left + right) / 2.0} y={height - 4.0}>"Purity, % Cu"</text>
}

view TargetLine() {
  live is_near_edge = @target_x > right - 50.0

  <line class="target-line" x1={@target_x} x2={@target_x} y1={top} y2={bottom}/>
  <text
    class="target-name"
    class.end={@is_near_edge}
    x={@target_x}
    dx={if @is_near_edge { -5 } else { 5 }}
    y={bottom - 6.0}
  >
    "Target"
  </text>
}

// Suggestions are often close together, so their letters stand in a row, each on a stalk. The row
// ends inside the chart, clear of the right axis's labels.
view SuggestionLetter(x: F64, y: F64, index: Size) {
  live spots = study.suggestions.map(it => x_of(it.score))
  live place_in_row =
    @spots.count(other => other < x) + @spots[..min(index, @spots.size)].count(other => other == x)
  live latest_start = right - letter_radius - 20.0 * F64(@spots.size - 1)
  live letter_x = min(x + 4.0, @latest_start) + 20.0 * F64(@place_in_row)
  live letter_y = max(y - 24.0, top)

  <g class="letter">
    <line x1={x} y1={y} x2={@letter_x} y2={@letter_y}/>
    <circle class="spot" cx={x} cy={y} r="3"/>
    <circle cx={@letter_x} cy={@letter_y} r={letter_radius}/>
    <text class="middle" x={@letter_x} y={@letter_y + 4.0}>{figures.letter(index)}</text>
  </g>
}

view Markers() {
  if @present is some(score) {
    <circle
      class="now"
      class.overloaded={not session.overloads.is_empty()}
      cx={x_of(score)}
      cy={y_of(score)}
      r="6"
    />
    <text class="now-name end" x={x_of(score) - 9.0} y={min(y_of(score) + 15.0, bottom - 4.0)}>
      "Now"
    </text>
  }
  if preview.is_active and Score.of(preview.outcome) is some(score) {
    <circle class="ghost" cx={x_of(score)} cy={y_of(score)} r="7"/>
  }
}
