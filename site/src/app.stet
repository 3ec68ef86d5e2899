// A board on which a copper plant's flotation tanks are moved between duties.
import widgets/dialog
import widgets/shortcuts
import widgets/toasts
import widgets/tooltips
import ./board { Board }
import ./flowsheet { Flowsheet }
import ./outage_table { OutageTable }
import ./scoreboard { Scoreboard }
import ./session
import ./settling { Settling }
import ./streams_table { StreamsTable }
import ./suggestions { Suggestions }
import ./tank_form { TankDialog }
import ./toolbar { Toolbar }
import ./tradeoff { Tradeoff }

// Nothing on the page goes back to the sample plant until the person has confirmed it.
claim before session.restore_sample() { dialog.confirm returned true }

type Command = undo | redo

const commands: List<shortcuts.Command<Command>> = [
  shortcuts.Command { id: Command.undo, label: "Undo", keys: "mod+z" },
  shortcuts.Command { id: Command.redo, label: "Redo", keys: "mod+shift+z" },
]

fn run(command: Command) {
  match command {
    :undo => session.go_back()
    :redo => session.go_forward()
  }
}

view Page() {
  var listener = shortcuts.Listener()

  <main on.keydown={if @listener.press(event, commands) is some(command) { run(command) }}>
    <header class="masthead">
      <hgroup>
        <h1>"Flotation Cell Duty Board"</h1>
        <p>"Drag tanks between duties, and see what a purer concentrate costs in lost copper."</p>
      </hgroup>
      <Toolbar/>
    </header>
    if session.is_unreadable {
      <p class="alert warning">"Your saved plant couldn't be read, so this is the sample."</p>
    }
    <div class="workbench">
      <div class="pile">
        <Scoreboard/>
        <section class="panel board-panel" aria-label="Duty board"><Flowsheet/><Board/></section>
      </div>
      <div class="pile aside"><Tradeoff/><Suggestions/></div>
    </div>
    <OutageTable/>
    <div class="workbench"><StreamsTable/><Settling/></div>
    <TankDialog/>
    <dialog.ConfirmDialog/>
    <toasts.ToastList/>
    <tooltips.Tooltips/>
  </main>
}
