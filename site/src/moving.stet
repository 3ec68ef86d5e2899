// Moves a tank, by a drop or from its card's menu, and says why if that's refused.
import extra/sortable
import widgets/toasts
import ./plant { Duty, NotPiped }
import ./session

live columns = Duty.all.map(duty => session.plant.column(duty))

// The columns as extra/sortable has them, with any tank that's being held.
pub live board = sortable.board(
  @columns,
  tank => "{tank.name}",
  tank => "{tank.name}",
  on.move: move_or_explain(value.id, Duty.all[value.to.list], next: value.before),
)

pub fn move_or_explain(name: Str, duty: Duty, next: Text? = none) {
  session.move_tank(name, duty, next) catch NotPiped(refused) { explain(refused) }
}

pub fn bring_back_or_explain(name: Str) {
  session.bring_back(name) catch NotPiped(refused) { explain(refused) }
}

fn explain(refused: NotPiped) {
  NotPiped { tank, duty } = refused
  toasts.show(
    "{tank.name} can't go to the {duty.name}. It's piped for {tank.piping.describe()}.",
    kind: :warning,
  )
}
