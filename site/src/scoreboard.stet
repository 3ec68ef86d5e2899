// The headline figures. Their tiles keep their size, so that the board stays still under a drag.
import icons { Icon }
import ./circuit { Balance, max_passes }
import ./figures { Tenths, tenths }
import ./preview
import ./score { Score }
import ./session

// A balance that hasn't settled has no figures, since they'd depend on when it was stopped. One
// that makes no concentrate has no score, but still has a recovery and a loss.
data Headline { score: Score? = none, recovery: Tenths? = none, copper_lost: Tenths? = none }

fn Headline.of(outcome: Balance) -> Headline {
  if not outcome.is_settled { return Headline {} }
  Headline {
    score: Score.of(outcome),
    recovery: tenths(outcome.recovery()),
    copper_lost: tenths(outcome.copper_lost()),
  }
}

pub view Scoreboard() {
  live shown = Headline.of(preview.outcome)
  live before = if preview.is_active { Headline.of(session.outcome) } else { Headline {} }

  <dl class="scoreboard" class.previewing={preview.is_active}>
    <Tile
      id="purity"
      title="Purity"
      figure={@shown.score?.purity}
      before={@before.score?.purity}
      unit="% Cu"
    >
      <PurityNote score={@shown.score}/>
    </Tile>
    <Tile
      id="recovery"
      title="Recovery"
      figure={@shown.recovery}
      before={@before.recovery}
      unit="%"
    >
      "of the copper that's fed"
    </Tile>
    <Tile
      id="lost"
      title="Copper lost"
      figure={@shown.copper_lost}
      before={@before.copper_lost}
      unit="t/day"
      is_cost={true}
    >
      "leaves with the tailings"
    </Tile>
    <BalanceTile
      is_settled={preview.outcome.is_settled}
      is_overloaded={not preview.overloads.is_empty()}
    />
  </dl>
  if not session.overloads.is_empty() { <OverloadWarning/> }
}

// It's of the board and not of a held tank's preview, since it would move the board by coming and
// going. So it fades during a preview, which the tile and the flowsheet follow.
view OverloadWarning() {
  <div id="overloads" class="alert warning" class.faded={preview.is_active} role="alert">
    <ul>
      for it in session.overloads key it.pipe {
        <li>
          <b>"{it.pipe.label} is overloaded:"</b>
          " {it.load} t/h of solids, against a limit of {it.limit}."
        </li>
      }
    </ul>
  </div>
}

view Tile(
  id: HtmlName,
  title: Str,
  figure: Tenths?,
  before: Tenths?,
  unit: Str,
  is_cost: Bool = false,
  children: view(),
) {
  <div id={id} class="tile">
    <dt>{title}</dt>
    <dd class="figure">
      if figure is some(now) {
        <b>"{now}"</b>
        <small>{unit}</small>
        if before is some(was) and was != now {
          <span
            class="badge"
            class.success={(now > was) != is_cost}
            class.danger={(now > was) == is_cost}
          >
            {figures.change(now - was)}
          </span>
        }
      } else {
        <b>{figures.blank}</b>
      }
    </dd>
    <dd class="note">children()</dd>
  </div>
}

view PurityNote(score: Score?) {
  if score is some(known) {
    if known.meets(session.target) {
      <span class="success">"Meets the {session.target}% target"</span>
    } else {
      <span class="warning">
        "{session.target - known.purity} short of the {session.target}% target"
      </span>
    }
  } else if preview.outcome.is_settled {
    <span class="warning">"No concentrate is made"</span>
  } else {
    "of the concentrate"
  }
}

view BalanceTile(is_settled: Bool, is_overloaded: Bool) {
  <div id="verdict" class="tile" class.flagged={not is_settled} class.overloaded={is_overloaded}>
    <dt>"Balance"</dt>
    if is_settled {
      if is_overloaded {
        <dd class="figure verdict warning"><Icon name={icons.gauge}/><b>"Overloaded"</b></dd>
      } else {
        <dd class="figure verdict success"><Icon name={icons.circle_check}/><b>"Settled"</b></dd>
      }
      <dd class="note">"In matches out, within {figures.tolerance}"</dd>
    } else {
      <dd class="figure verdict danger">
        <Icon name={icons.triangle_alert}/><b>"Doesn't settle"</b>
      </dd>
      <dd class="note">"Still changing after {max_passes} passes"</dd>
    }
  </div>
}
