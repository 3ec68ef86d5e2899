# Flotation Cell Duty Board

A board on which a copper plant's flotation tanks are moved between rougher, scavenger and cleaner
duties. It balances the streams, including the two that are sent back, and shows what a purer
concentrate costs in lost copper. It runs in the browser, and keeps your plant there.

It's written in Stet, whose pages are experimental, and has only been tried in Chromium.

    stet run --watch    # serves it at http://127.0.0.1:8080, with Node 22.15 or later
    stet test           # runs the tests
    stet prove          # proves the claims
    stet release        # writes the site to site/dist

## Using it

- **Drag a tank** to another column, or use its menu or the keyboard. The figures change while you
  hold it. To see an arrangement that doesn't settle, give Tank 3 to the rougher and leave only
  Tank 9 cleaning.
- **Set a purity target** on the chart, which maps the arrangements of the tanks in service.
- **Apply a suggestion.** Each is the best for its number of moves: the target comes first, and then
  recovery. If nothing reaches the target, they're the purest there are.
- **Plan maintenance** with the table below the board, which costs each tank's outage.
- **Enter your own plant** with "Ore and rates" and "Add a tank". Undo takes back any change to it.

## The model, and what was decided

The brief leaves these open.

- The scavenger's froth and the cleaner's tail both return to the rougher. With no cleaner, the
  rougher's froth is the concentrate.
- There's one mineral and one rock, each with a first-order rate for each duty. A tank is well mixed
  and 85% pulp, and its time goes by the pulp that its bank is fed. A cleaner's froth can only carry
  so much. The sample's figures are made up, and the model hasn't been checked against a real plant.
- The plant starts empty and is run a pass at a time. **Settled** means that within 100 passes, the
  returning streams came to change by no more than 0.01% of the feed in a pass. A flagged
  arrangement might settle if it were given longer.
- Purity and recovery are compared as they're shown, to a tenth of a point, so 26.96% meets a target
  of 27.0%. Of arrangements that tie on both, any may be offered, though their copper lost can
  differ a little.
- The board holds ten tanks, so that every arrangement can be tried. There are at most 59,049.

## The rules, and how they're kept

**In a settled result, the copper and rock that leave match what entered, within 0.01%.**
This is proved of the mineral and of the rock, for any ore and any tanks (circuit.stet). Flows are
whole milligrams an hour, so rounding loses nothing. It's also proved that the balance is of what was
asked for: the feed is that ore's, each bank has its duty's volumes and rates, and the result is the
last of a run of passes that those banks made from an empty plant. The copper is a fixed share of the
mineral. Converting the flows to the tonnes an hour that are shown is only tested.

**Each tank has exactly one duty or is out of service.**
It's proved that no two tanks share a name, that each is in its own duty's column and no other, and
that a move loses no tank and changes no other's duty (plant.stet). It's also proved that the volumes
that are handed to the balance for each duty are just those of its tanks (arrangement.stet). Saved
text is checked at run time, as it's read, and is refused if it lists a tank twice.

**An arrangement whose returning streams don't settle is flagged, and never recommended.**
It's proved that the run stops at the first pass that changes the returning streams by no more than
the tolerance, and is called settled then and only then. No result takes more than 100 passes, and
none is flagged before it has had all 100 (circuit.stet). It's proved that every suggestion's plant
settles, and that making just its listed moves, in any order, gives that plant (advice.stet).

**The advice can be acted on.** These are proved for any ore, any target and up to ten tanks of any
sizes (advice.stet). "Better" means meeting the target, then recovering more, or if the target is
missed, being purer.
- A suggestion's purity and recovery are its plant's to the nearest tenth of a point, and its copper
  lost to a gram a day. The claims work these out from the streams, by formulas of their own.
- It's better than the board, and never moves a tank into or out of service. A board that meets the
  target is never told to miss it or to recover less.
- Each takes more moves than the one before it and is better, and no assignment of the working tanks
  does better in as few moves. The last is the best there is, so the advice is only empty when
  nothing beats the board.
- If the target can be met, every suggestion meets it. Any gain is on offer for no more moves than it
  needs, unless it misses a target that can be met.
- Advice is only given from a finished survey of the same ore and tanks (surveyed.stet).
- The outage table is handed the best reassignment, and the copper lost after it. It's handed no loss
  for a balance that doesn't settle (prospect.stet).

**Where the proofs stop.** They cover the rules' files, and not the state or the views. Balancing,
scoring, running a survey, advising and listing moves are proved never to panic. Of other calls, such
as setting a survey up, the proofs say nothing if they panic. They take as given the share that a bank
floats and the limit on its froth (bank.stet), so "best" means best in this model.

**Only tested:**
- How much each bank floats and a froth can carry, against hand-worked cases and a plain model.
- Which of two equally good suggestions is offered, the chart's line of best trades, and its count of
  the arrangements that were tried and that didn't settle.
- That the page asks the rules about the plant, ore and target that it shows, and doesn't apply a
  suggestion once another tab has changed the plant or the ore.
- All that the page draws, including the flag, the sentence above the suggestions, and the outage
  table's differences. The page tests read figures back, and compare them with those of the separate
  model in reference/. They also make the listed moves by hand, from the suggestions and from the
  outage table, and see that the promised figures appear.
- Dragging, the forms, Undo, saving, and two tabs at once.

Beside its proof, the advice is tested against a plain search of up to seven tanks, and for ten tanks
of different sizes against reference/advise.py.

## The code

It's all in site/src/. The top folder's proofs/found/ is kept by `stet prove`.

| Part | Files |
|-|-|
| The rules, with no page in them | plant, ore, stream, bank, arrangement, circuit, pipe, score, survey, surveyed, advice, prospect |
| The lemmas behind their claims | proofs/ |
| The state | session (what's saved, and Undo), preview (a drag), study (the surveys) |
| The views | app, and a file for each panel and dialog |

It uses Stet's look, icons, sortable, data_table and undo, and its dialogs, menus, toasts, tooltips
and shortcuts. It leaves out extra/zoomable, since dragging on the chart sets the target, and
extra/panes and the tabs, since the board and its figures have to be seen together. There's no part
for charts, so those are plain SVG.
