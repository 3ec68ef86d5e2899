// While a tank is held over a column, the figures show what dropping it there would do.
import extra/sortable
import widgets/toasts
import ./arrangement { Arrangement }
import ./circuit { balance }
import ./plant { Duty, NotPiped }
import ./session

live columns = Duty.all.map(duty => session.plant.column(duty))

pub live board = sortable.board(
  @columns,
  tank => "{tank.name}",
  tank => "{tank.name}",
  on.move: move_or_explain(value.id, Duty.all[value.to.list], next: value.before),
)

pub fn move_or_explain(name: Str, duty: Duty, next: Text? = none) {
  session.move_tank(name, duty, next) catch NotPiped(refused) { explain(refused) }
}

pub fn bring_back_or_explain(name: Str) {
  session.bring_back(name) catch NotPiped(refused) { explain(refused) }
}

fn explain(refused: NotPiped) {
  NotPiped { tank, duty } = refused
  toasts.show(
    "{tank.name} can't go to the {duty.name}. It's piped for {tank.piping.describe()}.",
    kind: :warning,
  )
}

// Whether a tank is being held that isn't piped for this duty.
pub fn is_barred(duty: Duty) -> Bool {
  move = @board.planned else return false
  session.plant.tanks.any(tank => tank.name == move.id and not tank.piping.allows(duty))
}

// The plant as it would be after the drop. It's as it is if nothing is held, or the drop would be
// refused.
pub live plant = {
  var moved = copy session.plant
  if @board.planned is some(move) {
    moved.move(move.id, Duty.all[move.to.list], move.before) catch NotPiped(_) {}
  }

  moved
}

pub live is_active = Arrangement.of(@plant) != Arrangement.of(session.plant)
pub live outcome = balance(session.ore, Arrangement.of(@plant))
pub live overloads = @plant.limits.overloads(@outcome)

pub live lifted = if @outcome.is_settled {
  @outcome.lifted_by_tank(@plant)
} else {
  Map<Text, F64>()
}
