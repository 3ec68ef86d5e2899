// A table for planning maintenance: what each tank's absence would cost, and how best to cover it.
import fields
import extra/data_table
import ./best_case { BestCase }
import ./figures { Tenths, exact, tenths }
import ./plant { Tank }
import ./score { Score }
import ./session
import ./study

// What comes of an outage. It's shown in red if it's a fault.
data Verdict { text: Text, is_fault: Bool = false }

const pending = Verdict { text: "…" }

data Row {
  name: Text,
  untouched: Verdict,
  moves: Text,
  result: Verdict,
  // These two are in tonnes a day.
  loss: Tenths? = none,
  extra_loss: Tenths? = none,
  purity_change: Text? = none,
}

Row is fields.Fields

// An outage is compared with the best that today's tanks can do. Against a board that's poorly
// arranged, losing a tank would seem to save copper.
live today = study.best_case
live loss_today = @today?.copper_lost().map(tenths)

// `without` is the best case for the plant without this tank.
fn row_for(tank: Tank) -> Row {
  without = study.outages.first_where(it => it.name == tank.name)?.best_case
    else return Row { name: tank.name, untouched: pending, moves: pending.text, result: pending }

  loss = without.copper_lost().map(tenths)
  Row {
    name: tank.name,
    untouched: with_no_move(without),
    moves: without.best?.moves().map(move => "{move.tank.name} to {move.to.name}").join(", ")
      else "None does better",
    result: after_the_moves(without),
    loss,
    extra_loss: extra_loss(loss),
    purity_change: purity_change(without),
  }
}

fn with_no_move(without: BestCase) -> Verdict {
  outcome = without.untouched
  if not outcome.is_settled { return Verdict { text: "Doesn't settle", is_fault: true } }
  text = Score.of(outcome).map(describe_score) else "No concentrate"
  if without.limits.overloads(outcome).is_empty() { return Verdict { text } }
  Verdict { text: "{text}, overloaded", is_fault: true }
}

fn after_the_moves(without: BestCase) -> Verdict {
  score = without.score() else return Verdict { text: "Nothing can run", is_fault: true }
  Verdict { text: describe_score(score) }
}

fn describe_score(score: Score) -> Text {
  shortfall = if score.meets(session.target) { "" } else { ", below target" }
  "{score.purity}% pure, {score.recovery}% recovered{shortfall}"
}

fn extra_loss(loss: Tenths?) -> Tenths? { (try loss) - (try @loss_today) }

fn purity_change(without: BestCase) -> Text? {
  points = try without.purity_change(try @today, session.target)
  if points > 0.0 { "{points} points purer" } else { "{-points} points less pure" }
}

pub view OutageTable() {
  live rows = study.in_service.map(row_for)
  live worst = @rows.filter_map(row => row.loss).max() else 0.0
  live columns = [
    data_table.column("name", "If this is out", cell_class: "wrap"),
    data_table.column("untouched.text", "With no other move", sortable: false, cell_class: "wrap"),
    data_table.column("moves", "Best reassignment", sortable: false, cell_class: "wrap"),
    data_table.column("result.text", "After that", sortable: false, cell_class: "wrap"),
    data_table.column("extra_loss", "Extra copper lost, t/day"),
  ]
  live table = data_table.table(@rows, row => row.name, @columns, default_sort: "name")

  <section id="outages" class="panel">
    <header class="panel-head">
      <hgroup>
        <h2>"Planning the next outage"</h2>
        <p class="caption">
          "How to cover for each working tank at the {session.target}% target, and the cost against today's best arrangement."
          if @today is some(best) and best.score() is none and not @rows.is_empty() {
            " Nothing can run today, so there are no costs."
          }
        </p>
      </hgroup>
    </header>
    <data_table.Table table={@table} label="Outages" empty="No tank is in service.">
      view cell(row, field) {
        match field {
          "name" => if study.tank_to_idle?.name == row.name {
            <b id="tank-to-idle" tabindex="-1">{row.name}</b>
          } else {
            <b>{row.name}</b>
          }
          "untouched.text" => <VerdictCell verdict={row.untouched}/>
          "moves" => <span>{row.moves}</span>
          "result.text" => <VerdictCell verdict={row.result}/>
          else => <CostCell row={row} worst={@worst}/>
        }
      }
    </data_table.Table>
  </section>
}

view VerdictCell(verdict: Verdict) {
  <span class.danger={verdict.is_fault}>{verdict.text}</span>
}

// A bar starts from today's loss, and is longest for the worst outage's.
view CostCell(row: Row, worst: Tenths) {
  <span class="loss">
    if (@loss_today, row.loss) is (some(least), some(loss)) and loss > least {
      length = 80.0 * (exact(loss) - exact(least)) / (exact(worst) - exact(least))
      <span class="bar" style.width="{length.round()}px"></span>
    }
    <b>{row.extra_loss.map(figures.change) else figures.blank}</b>
  </span>
  if row.purity_change is some(change) { <div class="purity-change">{change}</div> }
}
