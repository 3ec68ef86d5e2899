// The four columns, and the dragging of tanks among them.
import extra/sortable
import ./plant { Duty }
import ./session
import ./tank_card { TankCard }

live columns = Duty.all.map(duty => session.plant.column(duty))

live board = sortable.board(
  @columns,
  tank => "{tank.name}",
  tank => "{tank.name}",
  on.move: session.move_tank(value.id, Duty.all[value.to.list], next: value.before),
)

pub view Board() {
  <div class="board">
    for index, duty in Duty.all key duty {
      <section class="duty duty-{duty.name}">
        <header>
          <h3>{duty.label}</h3>
          <p>{duty.job}</p>
        </header>
        <sortable.Column board={@board} index={index} label={duty.label} class="tanks">
          view row(tank) { <TankCard tank={tank}/> }
        </sortable.Column>
      </section>
    }
  </div>
}
