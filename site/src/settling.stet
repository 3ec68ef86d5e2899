// The evidence for the balance: what entered against what left, and how the returning streams
// moved.
import ./axis { Axis }
import ./circuit { Balance, tolerance_parts }
import ./figures
import ./session
import ./stream { tonnes }

const left = 38.0
const right = 392.0
const top = 22.0
const bottom = 142.0

pub view Settling() {
  live outcome = session.outcome
  live feed = @outcome.feed
  live leaving = @outcome.last.concentrate().plus(@outcome.last.tailings())
  live passes = @outcome.returns.size.with_noun("pass", "passes")

  <section id="settling" class="panel">
    <h2>"What enters and what leaves"</h2>
    <p class="caption">
      if @outcome.is_settled { "Settled in {@passes}." } else { "Not settled after {@passes}." }
      " The tolerance is {figures.tolerance} of the feed."
    </p>
    <dl>
      <Closure
        name="Copper"
        entered={@outcome.ore.copper(@feed.mineral)}
        gone={@outcome.ore.copper(@leaving.mineral)}
        gap={Gap.of(@feed.mineral, @leaving.mineral)}
      />
      <Closure
        name="Rock"
        entered={tonnes(@feed.rock)}
        gone={tonnes(@leaving.rock)}
        gap={Gap.of(@feed.rock, @leaving.rock)}
      />
    </dl>
    <History outcome={@outcome}/>
  </section>
}

data Gap { percent: F64, is_within: Bool }

fn Gap.of(entered: Int, gone: Int) -> Gap {
  size = (entered - gone).abs()
  Gap { percent: 100.0 * F64(size) / F64(entered), is_within: size <= entered / tolerance_parts }
}

view Closure(name: Str, entered: F64, gone: F64, gap: Gap) {
  // It takes seven digits to show the gap, whatever the size of the plant.
  live places = 6 - entered.log10().floor().to_int_clamped(-6, 6)

  <div>
    <dt>{name}</dt>
    <dd>"{entered.to_fixed(@places)} in, {gone.to_fixed(@places)} out, t/h"</dd>
    <dd class="badge" class.success={gap.is_within} class.danger={not gap.is_within}>
      "{gap.percent.to_fixed(4)}% apart"
    </dd>
  </div>
}

// The copper is drawn, unless only the rock is still changing. The plant starts empty, at pass 0.
view History(outcome: Balance) {
  live is_rock = outcome.changing is some(:rock)
  live title = if @is_rock {
    "Rock sent back at each pass"
  } else {
    "Copper sent back at each pass"
  }

  live sent = [0.0] + outcome.returns.map(stream => if @is_rock {
    tonnes(stream.rock)
  } else {
    outcome.ore.copper(stream.mineral)
  })

  live across = Axis.around(0.0, max(F64(outcome.returns.size), 5.0), 5, left, right)
  live up = Axis.around(0.0, max(@sent.max() else 0.0, 0.01), 3, bottom, top)
  live points =
    List.filled_by(@sent.size, i => "{@across.place(F64(i))},{@up.place(@sent[i])}").join(" ")

  <svg
    viewBox="0 0 400 162"
    role="img"
    aria-label={@title}
    class.unsettled={not outcome.is_settled}
  >
    <text class="title" x="0" y="10">"{@title}, t/h"</text>
    for i, tick in @up.ticks() key i {
      <line x1={left} x2={right} y1={@up.place(tick)} y2={@up.place(tick)}/>
      <text class="up" x={left - 6.0} y={@up.place(tick) + 4.0}>"{tick}"</text>
    }
    for i, tick in @across.ticks() key i {
      <text class="across" x={@across.place(tick)} y={bottom + 16.0}>"{tick}"</text>
    }
    <polyline points={@points}/>
  </svg>
}
