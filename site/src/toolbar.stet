// The buttons at the top of the page.
import icons { Icon }
import widgets/menus
import widgets/toasts
import ./session

pub view Toolbar() {
  <div class="toolbar">
    <button
      class="ghost icon"
      aria-label="Undo"
      data-tip="Undo"
      disabled={not session.can_undo}
      on.click={session.go_back()}
    >
      <Icon name={icons.undo_2}/>
    </button>
    <button
      class="ghost icon"
      aria-label="Redo"
      data-tip="Redo"
      disabled={not session.can_redo}
      on.click={session.go_forward()}
    >
      <Icon name={icons.redo_2}/>
    </button>
    <menus.Menu aria-label="More" class="ghost icon">
      view label() { <Icon name={icons.ellipsis}/> }
      <menus.MenuItem disabled={session.is_sample} on.click={restore_sample()}>
        "Go back to the sample plant"
      </menus.MenuItem>
    </menus.Menu>
  </div>
}

fn restore_sample() {
  session.restore_sample()
  toasts.show("This is the sample plant. Undo brings yours back.")
}
