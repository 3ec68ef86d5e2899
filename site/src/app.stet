// A board on which a copper plant's flotation tanks are moved between duties.
import ./board { Board }
import ./flowsheet { Flowsheet }
import ./scoreboard { Scoreboard }
import ./suggestions { Suggestions }
import ./tradeoff { Tradeoff }

view Page() {
  <main>
    <header class="masthead">
      <hgroup>
        <h1>"Flotation Cell Duty Board"</h1>
        <p>"Drag tanks between duties, and see what a purer concentrate costs in lost copper."</p>
      </hgroup>
    </header>
    <div class="workbench">
      <div class="pile">
        <Scoreboard/>
        <section class="panel board-panel" aria-label="Duty board"><Flowsheet/><Board/></section>
      </div>
      <div class="pile aside"><Tradeoff/><Suggestions/></div>
    </div>
  </main>
}
