// The four columns, among which tanks are dragged.
import extra/sortable
import ./moving
import ./plant { Duty }
import ./preview
import ./tank_card { TankCard }

pub view Board() {
  <div class="board">
    for index, duty in Duty.all key duty {
      <section class="duty duty-{duty.name}" class.barred={preview.is_barred(duty)}>
        <header>
          <h3>{duty.label}</h3>
          <p class="job">{duty.job}</p>
          if preview.is_barred(duty) { <p class="bar-notice">"Not piped for this"</p> }
        </header>
        <sortable.Column board={moving.board} index={index} label={duty.label} class="tanks">
          view row(tank) { <TankCard tank={tank}/> }
        </sortable.Column>
      </section>
    }
  </div>
}
