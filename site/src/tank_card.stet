// One tank on the board.
import icons { Icon }
import widgets/menus
import widgets/toasts
import ./figures
import ./moving
import ./plant { Duty, Tank }
import ./preview
import ./session
import ./tank_form

pub view TankCard(tank: Tank) {
  <div class="tank" class.long-name={needs_own_row(tank.name)}>
    <TankPicture tank={tank}/>
    <small class="volume">"{tank.volume} m³"</small>
    <strong>{tank.name}</strong>
    <Lift tank={tank}/>
    if tank.last_duty is some(duty) { <small class="last-duty">"Was a {duty.name}"</small> }
    if not tank.piping.is_full() {
      <small class="piping">"Piped for {tank.piping.describe()}"</small>
    }
    <menus.Menu aria-label="Options for {tank.name}" class="ghost icon small options">
      view label() { <Icon name={icons.ellipsis_vertical}/> }
      if tank.last_duty is some(duty) {
        <MoveItem tank={tank} to={duty} on.click={moving.bring_back_or_explain(tank.name)}>
          "Back in service"
        </MoveItem>
      }
      for duty in Duty.all {
        if duty == tank.duty { continue }
        <MoveItem tank={tank} to={duty} on.click={moving.move_or_explain(tank.name, duty)}>
          if duty == :out { "Take out of service" } else { "Move to {duty.name}" }
        </MoveItem>
      }
      <hr/>
      <menus.MenuItem on.click={tank_form.open(tank)}>"Edit…"</menus.MenuItem>
      <menus.MenuItem on.click={remove(tank.name)}>"Remove"</menus.MenuItem>
    </menus.Menu>
  </div>
}

view MoveItem(tank: Tank, to: Duty, on.click, children: view()) {
  live is_piped = tank.piping.allows(to)

  <menus.MenuItem disabled={not @is_piped} on.click={on.click()}>
    children()
    if not @is_piped { " (not piped)" }
  </menus.MenuItem>
}

// Beside the picture, the narrowest column only has room for a word or two of four letters.
fn needs_own_row(name: Str) -> Bool {
  name.char_count() > 9 or name.split(' ').list().any(word => word.char_count() > 4)
}

fn remove(name: Str) {
  toasts.show("{name} is removed. Undo brings it back.")
  session.remove_tank(name)
}

// The bar is the tank's share of the copper in the plant's feed.
view Lift(tank: Tank) {
  live copper = preview.lifted.get(tank.name)
  live fed = session.ore.copper(session.outcome.feed.mineral)

  <div class="work">
    <small class="lift">
      if @copper is some(known) {
        <span class="verb">"Lifts "</span> "{figures.amount(known)} t/h Cu"
      } else if tank.duty == :out {
        "Drained"
      } else {
        {figures.blank}
      }
    </small>
    <span class="bar">
      <span style.width="{min(100.0 * (@copper else 0.0) / @fed, 100.0).round()}%"></span>
    </span>
  </div>
}

// A larger tank is drawn larger, by the cube root, as it would look.
view TankPicture(tank: Tank) {
  live size = (11.0 + 4.2 * F64(tank.volume).cbrt()).clamp(18.0, 34.0)

  <span class="picture">
    <svg viewBox="0 0 40 40" width={@size} aria-hidden="true">
      if tank.duty != :out {
        <path class="pulp" d="M4 13h32v19q0 6-6 6H10q-6 0-6-6z"/>
        for x in [11, 17, 24, 30] { <circle class="bubble" cx={x} cy="33" r="1.6"/> }
        for x in [8, 14, 20, 26, 32] { <circle class="froth" cx={x} cy="12" r="4"/> }
      }
      <path class="wall" d="M4 9v23q0 6 6 6h20q6 0 6-6V9M20 2v28M15 30h10M16 2h8"/>
    </svg>
  </span>
}
