// A table for planning maintenance: what each tank's absence would cost, and how best to cover it.
import fields
import extra/data_table
import ./best_case { BestCase }
import ./circuit { Balance }
import ./figures { Tenths, exact, tenths }
import ./plant { Tank }
import ./score { Score }
import ./session
import ./study

const unsettled = "Doesn't settle"
const overloaded = ", overloaded"
const nothing_runs = "Nothing can run"

data Row {
  name: Text,
  untouched: Text,
  moves: Text,
  result: Text,
  // These two are in tonnes a day.
  loss: Tenths? = none,
  extra_loss: Tenths? = none,
  purity_change: Text? = none,
}

Row is fields.Fields

// An outage is compared with the best that today's tanks can do. Against a board that's poorly
// arranged, losing a tank would seem to save copper.
live today = study.best_case
live loss_today = @today?.copper_lost().map(tenths)

fn row_for(tank: Tank) -> Row {
  without = study.outages.first_where(it => it.name == tank.name)?.best_case
    else return Row { name: tank.name, untouched: "…", moves: "…", result: "…" }

  is_overloaded = not without.limits.overloads(without.untouched).is_empty()
  loss = without.copper_lost().map(tenths)
  Row {
    name: tank.name,
    untouched: describe(without.untouched) + if is_overloaded { overloaded } else { "" },
    moves: without.best?.moves().map(move => "{move.tank.name} to {move.to.name}").join(", ")
      else "None does better",
    result: without.score().map(describe_score) else nothing_runs,
    loss,
    extra_loss: extra_loss(loss),
    purity_change: purity_change(without),
  }
}

fn describe(outcome: Balance) -> Text {
  if not outcome.is_settled { return unsettled }
  describe_score(Score.of(outcome) else return "No concentrate")
}

fn describe_score(score: Score) -> Text {
  shortfall = if score.meets(session.target) { "" } else { ", below target" }
  "{score.purity}% pure, {score.recovery}% recovered{shortfall}"
}

fn extra_loss(loss: Tenths?) -> Tenths? { (try loss) - (try @loss_today) }

fn purity_change(without: BestCase) -> Text? {
  points = try without.purity_change(try @today, session.target)
  if points > 0.0 { "{points} points purer" } else { "{-points} points less pure" }
}

pub view OutageTable() {
  live rows = study.in_service.map(row_for)
  live worst = @rows.filter_map(row => row.loss).max() else 0.0
  live columns = [
    data_table.column("name", "If this is out", cell_class: "wrap"),
    data_table.column("untouched", "With no other move", sortable: false, cell_class: "wrap"),
    data_table.column("moves", "Best reassignment", sortable: false, cell_class: "wrap"),
    data_table.column("result", "After that", sortable: false, cell_class: "wrap"),
    data_table.column("extra_loss", "Extra copper lost, t/day"),
  ]
  live table = data_table.table(@rows, row => row.name, @columns, default_sort: "name")

  <section id="outages" class="panel">
    <header class="panel-head">
      <hgroup>
        <h2>"Planning the next outage"</h2>
        <p class="caption">
          "How to cover for each working tank at the {session.target}% target, and the cost against today's best arrangement."
          if @today is some(best) and best.score() is none and not @rows.is_empty() {
            " Nothing can run today, so there are no costs."
          }
        </p>
      </hgroup>
    </header>
    <data_table.Table table={@table} label="Outages" empty="No tank is in service.">
      view cell(row, field) {
        match field {
          "name" => if study.tank_to_idle?.name == row.name {
            <b id="tank-to-idle" tabindex="-1">{row.name}</b>
          } else {
            <b>{row.name}</b>
          }
          "extra_loss" => {
            <Loss row={row} worst={@worst}/>
            if row.purity_change is some(change) { <div class="purity-change">{change}</div> }
          }
          else => {
            text = @table.cell_text(row, field)
            is_flagged = field != "moves"
              and (text == unsettled or text == nothing_runs or text.ends_with(overloaded))
            <span class.danger={is_flagged}>{text}</span>
          }
        }
      }
    </data_table.Table>
  </section>
}

// A bar starts from today's loss, and is longest for the worst outage's.
view Loss(row: Row, worst: Tenths) {
  <span class="loss">
    if (@loss_today, row.loss) is (some(least), some(loss)) and loss > least {
      length = 80.0 * (exact(loss) - exact(least)) / (exact(worst) - exact(least))
      <span class="bar" style.width="{length.round()}px"></span>
    }
    <b>{row.extra_loss.map(figures.change) else figures.blank}</b>
  </span>
}
