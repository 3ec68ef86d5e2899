// While a tank is held over a column, the figures show what dropping it there would do. Nothing
// here changes the plant.
import ./arrangement { Arrangement }
import ./circuit { balance }
import ./moving
import ./plant { Duty, NotPiped }
import ./session

// Whether a tank is being held that isn't piped for this duty.
pub fn is_barred(duty: Duty) -> Bool {
  move = moving.board.planned else return false
  session.plant.tanks.any(tank => tank.name == move.id and not tank.piping.allows(duty))
}

// The plant as it would be after the drop. It's as it is if nothing is held, or the drop would be
// refused.
pub live plant = {
  var moved = copy session.plant
  if moving.board.planned is some(move) {
    moved.move(move.id, Duty.all[move.to.list], move.before) catch NotPiped(_) {}
  }

  moved
}

pub live is_active = Arrangement.of(@plant) != Arrangement.of(session.plant)
pub live outcome = balance(session.ore, Arrangement.of(@plant))
pub live overloads = @plant.limits.overloads(@outcome)

pub live lifted = if @outcome.is_settled {
  @outcome.lifted_by_tank(@plant)
} else {
  Map<Text, F64>()
}
