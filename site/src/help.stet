// Explains flotation and the page's model, for someone who's new to either.
import widgets/dialog
import ./circuit { max_passes }
import ./figures
import ./score { purity_price }

pub view HelpDialog(on.close) {
  <dialog.Dialog class="help" aria-labelledby="help-title" on.close={on.close()}>
    <h2 id="help-title" tabindex="-1" autofocus>"How it works"</h2>
    <p>
      "Crushed ore is stirred with water and air. Copper mineral clings to the bubbles and leaves as "
      "froth, and most of the rock stays behind as tail. Floating for longer recovers more copper, "
      "but lifts more rock with it."
    </p>
    <h3>"Moving tanks"</h3>
    <p>
      "Drag a card, or use its menu. From the keyboard, press Space on its handle, then the arrows, "
      "then Space again. The figures change while you hold it, and Escape puts it back."
    </p>
    <p>
      "A tank that goes out of service remembers the duty that it left, and its card says so. "
      "Back in service, at the top of its menu, puts it at the foot of that column, if it's still "
      "piped for it. No other tank moves. A tank whose last duty isn't known has no such item."
    </p>
    <h3>"Piping and pumps"</h3>
    <p>
      "A tank's form says which duties it's piped for, and it can't be put on any other. While you "
      "hold it, the columns that can't take it are marked. Any tank can go out of service."
    </p>
    <p>
      "Under Pumps, you can limit the solids that the scavenger's froth and the cleaner's tail send "
      "back. A settled arrangement is overloaded if either is over its limit, to the nearest tenth "
      "of a tonne an hour. A limit never changes the figures. You may overload the board, and it "
      "warns you."
    </p>
    <h3>"What counts as best"</h3>
    <p>
      "An arrangement can run if the piping allows it, it settles, it makes a concentrate and it "
      "isn't overloaded. The suggestions, the outages and the chart only use those, and any of them "
      "is better than an overloaded board."
    </p>
    <p>
      "Meeting the purity target comes first, and then recovery. Between two arrangements that both "
      "miss it, a point of purity is worth {purity_price} points of recovery, and a tie goes to the "
      "one that recovers more. So a suggestion may be less pure than the board."
    </p>
    <h3>"The model"</h3>
    <ul>
      <li>
        "A tank that holds the pulp for t minutes lifts kt ÷ (1 + kt) of what floats at rate k."
      </li>
      <li>
        "That time is 85% of the tank's volume, divided by the pulp that its bank is fed. So what's "
        "sent back shortens it. Solids weigh 2.8 t/m³."
      </li>
      <li>
        "A cleaner's froth can only carry so much for its area, which is its volume to the power ⅔. "
        "With no cleaner, the rougher's froth is the concentrate."
      </li>
      <li>
        "The plant starts empty, and is run a pass at a time. It has settled once the returning "
        "streams change by no more than {figures.tolerance} of the feed, in both copper and rock. If "
        "that hasn't happened in {max_passes} passes, it's flagged and never suggested."
      </li>
    </ul>
    <p class="muted">
      "The sample's figures are made up, and the model has one mineral and one particle size. Use it "
      "to compare arrangements, and not to predict a real plant's output."
    </p>
    <footer><button class="primary" on.click={on.close()}>"Close"</button></footer>
  </dialog.Dialog>
}
