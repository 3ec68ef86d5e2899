// The buttons at the top of the page.
import icons { Icon }
import widgets/dialog
import widgets/menus
import widgets/toasts
import ./help { HelpDialog }
import ./ore_form { OreDialog }
import ./plant { max_tanks }
import ./pumps_form { PumpsDialog }
import ./session
import ./tank_form

pub view Toolbar() {
  var is_editing_ore = false
  var is_editing_pumps = false
  var is_helping = false
  live is_full = session.plant.tanks.size == max_tanks
  live add_label = if @is_full { "Full at {max_tanks} tanks" } else { "Add a tank" }

  <div class="toolbar">
    <button
      class="ghost icon"
      aria-label="Undo"
      data-tip="Undo"
      disabled={not session.can_undo}
      on.click={session.go_back()}
    >
      <Icon name={icons.undo_2}/>
    </button>
    <button
      class="ghost icon"
      aria-label="Redo"
      data-tip="Redo"
      disabled={not session.can_redo}
      on.click={session.go_forward()}
    >
      <Icon name={icons.redo_2}/>
    </button>
    <button on.click={@is_editing_ore = true}>
      <Icon name={icons.sliders_horizontal}/> "Ore and rates"
    </button>
    <button aria-label="Pumps" on.click={@is_editing_pumps = true}>
      <Icon name={icons.gauge}/>
      <span class="wide-only">"Pumps"</span>
    </button>
    <button aria-label={@add_label} disabled={@is_full} on.click={tank_form.open_new()}>
      <Icon name={icons.plus}/>
      <span class="wide-only">{@add_label}</span>
    </button>
    <button
      class="ghost icon"
      aria-label="How it works"
      data-tip="How it works"
      on.click={@is_helping = true}
    >
      <Icon name={icons.circle_question_mark}/>
    </button>
    <menus.Menu aria-label="More" class="ghost icon">
      view label() { <Icon name={icons.ellipsis}/> }
      <menus.MenuItem disabled={session.is_sample} on.click={restore_sample()}>
        "Go back to the sample plant"
      </menus.MenuItem>
    </menus.Menu>
  </div>
  if @is_helping { <HelpDialog on.close={@is_helping = false}/> }
  if @is_editing_ore { <OreDialog on.close={@is_editing_ore = false}/> }
  if @is_editing_pumps { <PumpsDialog on.close={@is_editing_pumps = false}/> }
}

action restore_sample() {
  skip if running

  is_confirmed = await dialog.confirm(
    "Go back to the sample plant?",
    detail: "Your tanks and your ore will be replaced. So will your piping and your pumps' limits. "
      + "Undo can bring them back until you reload.",
    accept: "Replace them",
    is_destructive: true,
  )

  if not is_confirmed { return }
  session.restore_sample()
  toasts.show("This is the sample plant. Undo brings yours back.")
}
