// The circuit as a drawing, with each bank above its column of the board. A phone has no room for
// that, so there it runs down the screen.
import ./bank { Bank }
import ./circuit { Balance, max_passes }
import ./figures
import ./pipe { Pipe }
import ./plant { Duty }
import ./preview
import ./pumps { Overload }
import ./stream { Stream, tonnes }

table Measure | label: Str {
  copper      | "Copper"
  rock        | "Rock"
}

// Where a pipe runs, where its arrow points from, and where its label and any warning are.
data Route { path: Literal, arrow: Literal, label: (Int, Int)? = none, warning: Room? = none }

// Where a warning's first line is, and how many lines there's room to break it into.
data Room { x: Int, y: Int, lines: Int }

table route_across(pipe: Pipe) -> Route {
  :feed            => Route { path: "M2 125H100", arrow: "translate(24 125)", label: (2, 105) }
  :rougher_froth   => Route { path: "M175 88V42q0-14 14-14H561q14 0 14 14V88", arrow: "translate(575 62) rotate(90)", label: (470, 12) }
  :rougher_tail    => Route { path: "M200 135H320", arrow: "translate(262 135)", label: (261, 172) }
  :scavenger_froth => Route { path: "M370 88V80q0-12-12-12H86q-12 0-12 12V125", arrow: "translate(118 68) rotate(180)", label: (282, 54), warning: Room { x: 386, y: 56, lines: 2 } }
  :cleaner_tail    => Route { path: "M595 155V178q0 12-12 12H86q-12 0-12-12V125", arrow: "translate(118 190) rotate(180)", label: (282, 216), warning: Room { x: 282, y: 234, lines: 1 } }
  :concentrate     => Route { path: "M645 108H752", arrow: "translate(704 108)" }
  :tailings        => Route { path: "M420 135H464q14 0 14 14V200q0 14 14 14H752", arrow: "translate(704 214)" }
}

table route_down(pipe: Pipe) -> Route {
  :feed            => Route { path: "M180 22V120", arrow: "translate(180 40) rotate(90)", label: (180, 14) }
  :rougher_froth   => Route { path: "M216 185V254", arrow: "translate(216 220) rotate(90)", label: (282, 216) }
  :rougher_tail    => Route { path: "M144 185V254", arrow: "translate(144 220) rotate(90)", label: (80, 216) }
  :scavenger_froth => Route { path: "M55 276H28q-12 0-12-12V90q0-12 12-12H180", arrow: "translate(120 78)", label: (84, 42), warning: Room { x: 73, y: 110, lines: 4 } }
  :cleaner_tail    => Route { path: "M305 300H332q12 0 12-12V90q0-12-12-12H180", arrow: "translate(240 78) rotate(180)", label: (276, 42), warning: Room { x: 287, y: 110, lines: 4 } }
  :concentrate     => Route { path: "M255 320V374", arrow: "translate(255 346) rotate(90)" }
  :tailings        => Route { path: "M105 320V374", arrow: "translate(105 346) rotate(90)" }
}

// The drawing's size, and the top left corner of each bank and outlet.
table Plan | size: (Int, Int) | rougher: (Int, Int) | scavenger: (Int, Int) | cleaner: (Int, Int)
    | concentrate: (Int, Int) | tailings: (Int, Int) {
  across | (920, 246) | (95, 88)   | (315, 88) | (540, 88)  | (750, 78)  | (750, 184)
  down   | (360, 434) | (125, 118) | (50, 252) | (200, 252) | (186, 372) | (6, 372)
}

var plan = plan_that_fits()

fn plan_that_fits() -> Plan {
  if Window.matches_media("(max-width: 760px)") { :down } else { :across }
}

task follow_the_window {
  loop {
    @plan = plan_that_fits()
    await Window.wait_for(["resize"])
  }
}

// In tonnes an hour.
fn measured(outcome: Balance, pipe: Pipe, measure: Measure) -> F64 {
  stream = pipe.stream(outcome)
  if measure == :copper { outcome.ore.copper(stream.mineral) } else { tonnes(stream.rock) }
}

// A runaway stream stops widening before it covers its neighbours.
fn pipe_width(share_of_feed: F64) -> F64 { (14.0 * share_of_feed).clamp(1.5, 21.0) }

// From 0 for bare rock to 100 for pure mineral. The root spreads out the lean streams.
fn richness(stream: Stream) -> F64 {
  if stream.solids() == 0 { return 0.0 }
  100.0 * (F64(stream.mineral) / F64(stream.solids())).pow(0.45)
}

pub view Flowsheet() {
  var measure = Measure.copper
  live outcome = preview.outcome

  <header>
    <h2>"The circuit"</h2>
    <p class="caption" class.danger={not @outcome.is_settled}>
      if @outcome.is_settled {
        "Tonnes an hour. A wider pipe carries more, and a brighter one is purer."
      } else {
        "Not a result: this is pass {max_passes}, and the red streams are still changing."
      }
    </p>
    <div class="segmented" role="group" aria-label="What the pipes show">
      for choice in Measure.all {
        <button class="small" aria-pressed={choice == @measure} on.click={@measure = choice}>
          {choice.label}
        </button>
      }
    </div>
  </header>
  <svg
    class="flowsheet {@plan.name}"
    class.unsettled={not @outcome.is_settled}
    viewBox="0 0 {@plan.size.0} {@plan.size.1}"
    role="img"
    aria-label="The circuit. The table of streams has its figures."
  >
    for pipe in Pipe.all.reversed() {
      <PipeLine outcome={@outcome} pipe={pipe} measure={@measure}/>
    }
    <Vessel outcome={@outcome} duty={:rougher} at={@plan.rougher}/>
    <Vessel outcome={@outcome} duty={:scavenger} at={@plan.scavenger}/>
    <Vessel outcome={@outcome} duty={:cleaner} at={@plan.cleaner}/>
    <Outlet outcome={@outcome} pipe={:concentrate} measure={@measure} at={@plan.concentrate}/>
    <Outlet outcome={@outcome} pipe={:tailings} measure={@measure} at={@plan.tailings}/>
  </svg>
}

view PipeLine(outcome: Balance, pipe: Pipe, measure: Measure) {
  live flow = measured(outcome, pipe, measure)
  live width = pipe_width(@flow / measured(outcome, :feed, measure))
  live way = if @plan == :down { route_down(pipe) } else { route_across(pipe) }
  live overload = preview.overloads.first_where(it => it.pipe == pipe)

  <g
    class="pipe pipe-{pipe.name}"
    class.returning={pipe.is_returning()}
    class.overloaded={@overload is not none}
    class.dry={pipe.stream(outcome).solids() == 0}
    style.--richness="{richness(pipe.stream(outcome)).round()}%"
  >
    <path class="casing" d={@way.path} stroke-width={@width + 5.0}/>
    <path class="stream" d={@way.path} stroke-width={@width.round_to(1)}/>
    <path class="drift" d={@way.path} stroke-width={min(@width * 0.4, 3.5)}/>
    <g transform={@way.arrow}>
      <path
        class="arrow"
        d="M-5 {-5.0 - @width / 2.0}L{5.0 + @width / 3.0} 0L-5 {5.0 + @width / 2.0}z"
      />
    </g>
    if @way.label is some((x, y)) {
      // Running down, there's only room for the figure under its name.
      is_stacked = @plan == :down and pipe != :feed
      <text x={x} y={y}>
        "{pipe.label} "
        <tspan x={if is_stacked { some(x) } else { none }} dy={if is_stacked { 16 } else { 0 }}>
          {figures.amount(@flow)}
        </tspan>
      </text>
    }
    if @overload is some(overload) and @way.warning is some(room) {
      <OverloadMark overload={overload} room={room}/>
    }
  </g>
}

// A limit is of solids, while the pipe's label is of copper or rock. So the mark has its own
// figures.
view OverloadMark(overload: Overload, room: Room) {
  phrases = ["Overloaded:", "{overload.load} t/h", "of solids,", "limit {overload.limit}"]

  <text class="overload">
    for i, line in phrases.chunks(phrases.size / room.lines) key i {
      if i > 0 { " " }
      <tspan x={room.x} y={room.y + 15 * i}>{line.join(" ")}</tspan>
    }
  </text>
}

view Vessel(outcome: Balance, duty: Duty, at: (Int, Int)) {
  (bank, feed) = outcome.bank_at_work(duty) else return

  <g
    class="vessel duty-{duty.name}"
    class.idle={bank.volumes.is_empty()}
    transform="translate({at.0} {at.1})"
  >
    <path class="pulp" d="M0 0H110V56q0 14-14 14H14q-14 0-14-14z"/>
    if not bank.volumes.is_empty() {
      for i in 0..10 {
        <circle class="froth" cx={6.0 + 10.9 * F64(i)} cy={i % 2} r={7 - i % 3}/>
      }
    }
    <text class="name" x="55" y="28">{duty.label}</text>
    <text x="55" y="44">{describe(bank, feed, duty)}</text>
    if bank.is_froth_full(feed) { <text class="full" x="55" y="60">"Froth is full"</text> }
  </g>
}

fn describe(bank: Bank, feed: Stream, duty: Duty) -> Text {
  if bank.volumes.is_empty() {
    return if duty == :cleaner { "Bypassed" } else { "No tanks" }
  }

  minutes = bank.minutes(feed) else return "{bank.volume()} m³ · unfed"
  "{bank.volume()} m³ · {minutes.to_fixed(if minutes < 9.95 { 1 } else { 0 })} min"
}

view Outlet(outcome: Balance, pipe: Pipe, measure: Measure, at: (Int, Int)) {
  live purity = outcome.ore.purity(pipe.stream(outcome))

  <g class="outlet outlet-{pipe.name}" transform="translate({at.0} {at.1})">
    <rect width="168" height="60" rx="10"/>
    <text class="name" x="14" y="25">
      "{pipe.label} " <tspan>{figures.amount(measured(outcome, pipe, measure))}</tspan>
    </text>
    <text x="14" y="45">
      if @purity is some(known) { "{figures.amount(known)}% copper" } else { "Nothing flows" }
    </text>
  </g>
}
