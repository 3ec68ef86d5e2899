# Flotation Cell Duty Board

A board on which a copper plant's flotation tanks are moved between rougher, scavenger and cleaner
duties. It balances the streams, including the two that are sent back, and shows what a purer
concentrate costs in lost copper. It runs in the browser, and keeps your plant there.

It's written in Stet, whose pages are experimental, and has only been tried in Chromium.

    stet run --watch    # serves it at http://127.0.0.1:8080, with Node 22.15 or later
    stet test           # runs the tests
    stet prove          # proves the claims
    stet release        # writes the site to site/dist

## Using it

- **Drag a tank** to another column, or use its menu or the keyboard. The figures change while you
  hold it. To see an arrangement that doesn't settle, give Tank 3 to the rougher and leave only
  Tank 9 cleaning.
- **Set a purity target** on the chart, which maps the arrangements of the tanks in service.
- **Apply a suggestion.** Each is the best for its number of moves: the target comes first, and then
  recovery. If nothing reaches the target, they're the purest there are.
- **Plan maintenance** with the table below the board, which costs each tank's outage.
- **Enter your own plant** with "Ore and rates" and "Add a tank". Undo takes back any change to it.

## The model, and what was decided

The brief leaves these open.

- The scavenger's froth and the cleaner's tail both return to the rougher. With no cleaner, the
  rougher's froth is the concentrate.
- There's one mineral and one rock, each with a first-order rate for each duty. A tank is well mixed
  and 85% pulp, and its time goes by the pulp that its bank is fed. A cleaner's froth can only carry
  so much. The sample's figures are made up, and the model hasn't been checked against a real plant.
- The plant starts empty and is run a pass at a time. **Settled** means that within 100 passes, the
  returning streams came to change by no more than 0.01% of the feed in a pass. A flagged
  arrangement might settle if it were given longer.
- Purity and recovery are compared as they're shown, to a tenth of a point, so 26.96% meets a target
  of 27.0%.
- The board holds ten tanks, so that every arrangement can be tried. There are at most 59,049.

## The rules, and how they're kept

**In a settled result, the copper and rock that leave match what entered, within 0.01%.**
This is proved of the mineral and of the rock, for any ore and any tanks (circuit.stet). Flows are
whole milligrams an hour, so rounding loses nothing. The copper is a fixed share of the mineral, and
converting the flows to the tonnes that are shown is only tested.

**Each tank has exactly one duty or is out of service.**
It's proved that no two tanks share a name, that each is in its own duty's column and no other, and
that a move loses no tank and changes no other's duty (plant.stet). It's also proved that the volumes
that are handed to the balance for each duty are just those of its tanks (arrangement.stet). Saved
text is checked as it's read, and is refused if it lists a tank twice.

**An arrangement whose returning streams don't settle is flagged, and never recommended.**
It's proved that a result is called settled exactly when its last pass changed the returning streams
by no more than the tolerance, and that none is flagged before its 100 passes are up (circuit.stet).
Each suggestion is balanced again as the plant that it would make, and is dropped unless that
settles and beats the board. It's proved that no suggestion gets past that check, that its purity and
recovery are that balance's, and that it never puts to work a tank that's out. Nor is a board that
meets the target ever told to miss it or to recover less (advice.stet).

The proofs say nothing of a call that panics.

**Only tested:**
- How much each bank floats, against hand-worked cases and a plain model.
- That the survey finds every arrangement, and that the suggestions are the best there are, against
  a plain search of up to five tanks.
- All that the page draws, including the flag and each suggestion's list of moves. The page tests
  read figures back, and compare them with those of the separate model in reference/balance.py.
- Dragging, the forms, Undo, saving, and two tabs at once.

## The code

It's all in site/src/.

| Part | Files |
|-|-|
| The rules, with no page in them | plant, ore, stream, bank, arrangement, circuit, pipe, score, survey, advice, prospect |
| The state | session (what's saved, and Undo), preview (a drag), study (the surveys) |
| The views | app, and a file for each panel and dialog |

It uses Stet's look, icons, sortable, data_table and undo, and its dialogs, menus, toasts, tooltips
and shortcuts. It leaves out extra/zoomable, since dragging on the chart sets the target, and
extra/panes and the tabs, since the board and its figures have to be seen together. There's no part
for charts, so those are plain SVG.
