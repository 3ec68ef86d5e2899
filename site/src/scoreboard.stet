// The headline figures. Their tiles keep their size, so that the board stays still under a drag.
import icons { Icon }
import ./circuit { Balance, max_passes }
import ./figures
import ./preview
import ./score { percent }
import ./session

// A balance that hasn't settled has no figures, since they'd depend on when it was stopped.
data Headline { purity: F64? = none, recovery: F64? = none, copper_lost: F64? = none }

fn Headline.of(outcome: Balance) -> Headline {
  if not outcome.is_settled { return Headline {} }
  Headline {
    purity: outcome.purity().map(figures.tenths),
    recovery: figures.tenths(outcome.recovery()),
    copper_lost: figures.tenths(outcome.copper_lost()),
  }
}

pub view Scoreboard() {
  live shown = Headline.of(preview.outcome)
  live before = if preview.is_active { Headline.of(session.outcome) } else { Headline {} }

  <dl class="scoreboard" class.previewing={preview.is_active}>
    <Tile id="purity" title="Purity" figure={@shown.purity} before={@before.purity} unit="% Cu">
      <PurityNote purity={@shown.purity}/>
    </Tile>
    <Tile
      id="recovery"
      title="Recovery"
      figure={@shown.recovery}
      before={@before.recovery}
      unit="%"
    >
      "of the copper that's fed"
    </Tile>
    <Tile
      id="lost"
      title="Copper lost"
      figure={@shown.copper_lost}
      before={@before.copper_lost}
      unit="t/day"
      is_cost={true}
    >
      "leaves with the tailings"
    </Tile>
    <BalanceTile
      is_settled={preview.outcome.is_settled}
      is_overloaded={not preview.overloads.is_empty()}
    />
  </dl>
  if not session.overloads.is_empty() { <OverloadWarning/> }
}

// It's of the board and not of a held tank's preview, since it would move the board by coming and
// going. So it fades during a preview, which the tile and the flowsheet follow.
view OverloadWarning() {
  <div id="overloads" class="alert warning" class.faded={preview.is_active} role="alert">
    <ul>
      for it in session.overloads key it.pipe {
        <li>
          <b>"{it.pipe.label} is overloaded:"</b>
          " {it.load} t/h of solids, against a limit of {it.limit}."
        </li>
      }
    </ul>
  </div>
}

view Tile(
  id: HtmlName,
  title: Str,
  figure: F64?,
  before: F64?,
  unit: Str,
  is_cost: Bool = false,
  children: view(),
) {
  <div id={id} class="tile">
    <dt>{title}</dt>
    <dd class="figure">
      if figure is some(now) {
        <b>{now.to_fixed(1)}</b>
        <small>{unit}</small>
        if before is some(was) and was != now {
          <span
            class="badge"
            class.success={(now > was) != is_cost}
            class.danger={(now > was) == is_cost}
          >
            {figures.change(now - was)}
          </span>
        }
      } else {
        <b>{figures.blank}</b>
      }
    </dd>
    <dd class="note">children()</dd>
  </div>
}

view PurityNote(purity: F64?) {
  if purity is some(known) {
    if percent(known) >= session.target {
      <span class="success">"Meets the {session.target}% target"</span>
    } else {
      <span class="warning">
        "{session.target - percent(known)} short of the {session.target}% target"
      </span>
    }
  } else if preview.outcome.is_settled {
    <span class="warning">"No concentrate is made"</span>
  } else {
    "of the concentrate"
  }
}

view BalanceTile(is_settled: Bool, is_overloaded: Bool) {
  <div id="verdict" class="tile" class.flagged={not is_settled} class.overloaded={is_overloaded}>
    <dt>"Balance"</dt>
    if is_settled {
      if is_overloaded {
        <dd class="figure verdict warning"><Icon name={icons.gauge}/><b>"Overloaded"</b></dd>
      } else {
        <dd class="figure verdict success"><Icon name={icons.circle_check}/><b>"Settled"</b></dd>
      }
      <dd class="note">"In matches out, within {figures.tolerance}"</dd>
    } else {
      <dd class="figure verdict danger">
        <Icon name={icons.triangle_alert}/><b>"Doesn't settle"</b>
      </dd>
      <dd class="note">"Still changing after {max_passes} passes"</dd>
    }
  </div>
}
