# Flotation Cell Duty Board

This board helps a metallurgist to decide what each of a copper plant's flotation tanks should do,
especially while one is out for maintenance. It runs in the browser, and keeps your plant there.

In a flotation tank, air is blown through crushed ore and water. The copper mineral clings to the
bubbles and leaves as **froth**, while most of the rock leaves as **tail**. A working tank has one of
three duties.

- A **rougher** makes the first separation of the ore that's fed.
- A **scavenger** reworks the rougher's tail, to catch copper that the rougher missed. Its froth goes
  back to the rougher, and its tail is thrown away.
- A **cleaner** purifies the rougher's froth. Its own froth is the **concentrate** that's sold, and its
  tail goes back to the rougher.

**Purity** is the share of the concentrate that's copper. **Recovery** is the share of the copper fed
that reaches the concentrate, and the rest is lost. A purer concentrate usually loses more copper. The
board shows that trade for any arrangement of the tanks, and suggests which of them to move.

## Start it, and try the sample

The page is written in Stet, and serving it needs Node 22.15 or later. Run this in the project's
folder, and open http://127.0.0.1:8080.

    stet run --watch

1. The page opens on a sample plant of nine tanks, with Tank 3 out of service. It's 26.4% pure,
   recovers 88.7% and loses 14.6 tonnes of copper a day (t/day), so it misses its target of 27.0% pure.
2. Drag Tank 9 to the scavenger, or move it by its menu or the keyboard. The figures change while you
   hold it, to 28.4%, 88.9% and 14.4 t/day. Let go, and then press Undo.
3. Suggestion B moves Tank 5 to the rougher and Tank 9 to the scavenger. Press its Apply. The plant now
   gives 27.8%, 89.2% and 14.0 t/day, and the page says "Leave it as it is."
4. Say that Tank 6 is the next to be serviced. The outage table, under "Planning the next outage", says
   that no other move is needed, and that it would cost 4.6 t/day more. Choose "Take out of service" in
   Tank 6's menu, and the plant gives 27.5%, 85.7% and 18.6 t/day.

To enter your own plant, use "Ore and rates", "Pumps", "Add a tank" and each tank's "Edit…". Set your
target by typing it, by the slider, or on the chart.

## Rules and limits

### Tanks

- The board holds ten tanks, so that all of their arrangements can be tried. There are at most 59,049,
  and with ten different sizes the outage table can take ten seconds or more to fill.
- Each tank has exactly one duty or is out of service. One that's out does no work. Volumes are whole
  cubic metres.
- A new or changed name is refused if it's the same as another's, leaving aside case, invisible
  characters, spaces at either end and the width of a gap. So " tank   1" is the same as "Tank 1", but
  "Tank1" isn't. Look-alike letters of different alphabets count as different, and a blank Braille cell
  counts as a name.
- A tank is piped for at least one duty, and is never on one that it isn't piped for. A move that would
  put it there is refused, with the reason. Any tank can go out of service.

### Back in service

- A working tank that goes out of service, by any means, remembers the duty that it left, and its card
  says so. A tank that starts out of service, as the sample's Tank 3 does, has no such last duty.
- Only the latest duty is remembered, and it's forgotten once the tank is at work again. It outlasts
  editing, reordering, a suggestion and a reload, and it changes no figure, suggestion or outage.
- "Back in service", at the top of the tank's menu, puts it at the foot of that duty's column, as one
  step for Undo, and moves no other tank. It goes by the newest saved plant, so it does nothing if
  another tab has put the tank to work.
- If the tank is no longer piped for that duty, its card still names the duty, but the item reads
  "Back in service (not piped)" and can't be chosen until the piping is restored.

### The model

- There's one mineral and one rock, and each has a first-order floating rate for each duty. A tank is
  well mixed and 85% full of pulp, and how long it holds the pulp goes by how much its duty is fed.
  With no cleaner, the rougher's froth is the concentrate.
- A cleaner's froth can only carry so much. The cleaners share one limit, which is the sum of theirs,
  so a card may say that its tank lifts more than its own froth could.
- The plant starts empty and is run a pass at a time. It has **settled** if, within 100 passes, the two
  returning streams come to change by no more than 0.01% of the feed in a pass. The copper and the
  rock that leave then each match what entered, within 0.01%.
- Any other arrangement is flagged, even if it would settle later. To see one, give the sample's Tank 3
  to the rougher and leave only Tank 9 cleaning. The flag names the copper, the rock or both, whichever
  is still changing. The chart of what's sent back draws the copper, unless only the rock is changing.
- Settled figures could still drift with more passes. In random trials they did by 0.01 of a point for
  usual ores, and by 0.24 where rock floats faster than mineral.
- The sample's figures are made up, and the model hasn't been checked against a real plant.

### Pumps, and what can run

- Each returning stream may have a limit on its solids, in tenths from 0.1 to 100,000 tonnes an hour.
  A blank is no limit. The sample has no limits, and its tanks are piped for everything.
- A settled arrangement is **overloaded** if either stream, to the nearest tenth, is over its limit.
  It keeps its figures and gets a warning. The flowsheet marks the stream with its solids and its
  limit, whether copper or rock is drawn, but the streams' CSV doesn't mark it.
- An arrangement **can run** if the piping allows it, it settles, it makes a concentrate, and it isn't
  overloaded. The suggestions, the outages' reassignments and the chart's dots and line use no others.
- The chart counts an arrangement once, however many ways tanks of one size could make it. One that's
  overloaded is counted as such even if it makes no concentrate.

### The target, and what counts as better

- A typed target is in tenths from 0 to 100. It's taken at Enter, or on leaving the field.
- A choice on the chart or the slider replaces whatever is typed. A finger there chooses once it slides
  sideways or lifts, so one that scrolls leaves both the target and the typing as they were. A slide
  that's interrupted goes back to the target from before it.
- Purity and recovery are compared as they're shown, to a tenth of a point, so 29.96% meets a target of
  30.0%. Of arrangements that tie on both, any may be offered, though another loses a little less.
- Anything that can run is **better** than a board that can't, and meeting the target is better than
  missing it. Of two that meet it, the better recovers more, so extra purity isn't worth a move.
- Of two that miss it, the better has the higher sum of five times its purity plus its recovery, and on
  equal sums it recovers more. So a suggestion may be less pure than the board.

### Suggestions

- Each suggestion is better than the board, and is the best for its number of moves. Each takes more
  moves than the one before it and is better, and the last is the best there is. There are none only
  when nothing beats the board. If the target can be met, they all meet it.
- They never move a tank into or out of service. So when the sentence above them says that the target
  is out of reach, or that nothing can run, it adds "with all these tanks working".
- Copper lost is shown to 0.1 t/day. If a suggestion's loss shows as the same tenth as the board's, it
  "loses under 0.1 t/day more" or "saves under 0.1 t/day", as the recovery shown falls or rises. It
  "loses the same" just when that's the same too.
- Apply makes just the moves that stood beside it when it was pressed, and then takes a typed target.
  It makes none if those moves leave the list during the press, or if another tab has changed the
  plant, its limits or the ore.
- A double click applies one suggestion. But a second click that's more than 0.4 seconds later applies
  whichever has taken its place.

### Outages, and idling a tank

- The outage table gives the best reassignment with each working tank out, and costs it against the
  best that today's tanks can do. A row that misses the target also says how many points less pure, or
  purer, it is than that.
- An outage has no cost if nothing can run after it, as with the last working tank, or if nothing can
  run today.
- Once the whole table is worked out, the sentence above the suggestions may name a tank to idle. If
  the target is out of reach, it's the best row that meets it. If nothing can run, it's the best row
  that can, and the sentence says whether that meets the target. With no such row, no tank is named.
- The sentence gives that row's figures, says how many more moves they take, and links to the row.
- Idling two tanks isn't tried, so it might do where no tank is named.

### Saving and Undo

- Undo takes back any change to the plant, until the page is reloaded or another tab changes it. It
  doesn't cover the target. Undo and Redo may step to the sample without asking.
- "Go back to the sample plant" replaces the tanks, the pumps' limits and the ore, so it asks first.
  Nothing else erases another tab's work, even if this tab hasn't heard of it, except that two saves
  within a few milliseconds can lose one.
- What's typed in a form outlasts a click outside it, and a reload asks first. Escape drops it without
  asking.
- A saved plant can't be read if it's damaged, lists a tank twice, or has one on a duty that it isn't
  piped for. The page then says so and shows the sample, and your next change saves over that plant.
  Undo can't bring it back, but its text is kept in the browser's storage as "setup.unread".
- A plant that was saved before there was piping is piped for everything, and has no limits. In one
  from before duties were remembered, a tank that's out has no last duty.

### Browsers

- Stet's pages are experimental. This one has only been tried in Chromium, and touch was only emulated.
- Below 360 pixels, the duties are stacked to make room for the cards' words.
- A move by a card's menu drops the keyboard's focus, so you have to find your place again.

## What is proved, and what is only tested

The proofs are about the calculations and the changes to a plant. They take as given how much a duty's
tanks float and how much their froth can carry (bank.stet), so "best" means best in this model.

### Proved

- **The balance** (circuit.stet, arrangement.stet). For any ore and tanks, what leaves a settled plant
  matches what entered, within the tolerance. The result comes from running that ore through just each
  duty's own tanks, from empty, and it's called settled just when the rule above says so. Nothing is
  proved of later passes. Flows are whole milligrams an hour, so rounding loses nothing.
- **The flag** (flag.stet) names a material just when the last pass changed it by more than the
  tolerance.
- **Duties and piping** (plant.stet). Each tank is in its own duty's column and no other, and is piped
  for that duty. A move loses no tank and changes no other's duty. It's refused just when the piping
  forbids it, and the plant is then unchanged. No two tanks share a name, and a new or changed one is
  refused if it counts as the same as another.
- **Last duties** (plant.stet, advice.stet, arrangement.stet). A tank that's moved or edited out of
  service remembers its duty through edits, reordering and suggestions, and a working tank has none.
  Going back changes the plant as described above, or not at all if the duty is unknown or not piped.
  Last duties change no balance.
- **Overloads** (pumps.stet). A stream is named just when it's overloaded, and the load that's given
  is its own. A balance is worked out without the limits, so they can't change it.
- **Suggestions** (advice.stet). The first rule under "Suggestions" is proved for any ore, target and
  limits, and up to ten tanks of any sizes and piping. So is each of these.
  - Every suggestion can run, so it settles, and it moves no tank into or out of service. Its listed
    moves can be made in any order, and give the purity, recovery and copper lost that it promises.
  - A board that can run and meets the target is never told to miss it or to recover less. Any board
    that can run is only offered what's purer or recovers more, and what misses the target gives up no
    more than five points of recovery for each point of purity that it gains.
  - If some moves would beat the board, a suggestion does at least as well in no more moves, unless they
    miss a target that can be met. So a board that can't run is offered something if anything can.
  - No copper is wasted, since nothing that's as pure recovers more in as few moves. For the last
    suggestion, or for the board if there's none, that holds for any number of moves.
  - Advice is only given once every arrangement has been tried, for the same ore, tanks, piping and
    limits (surveyed.stet).
  - "Loses the same" is said just when its rule says so (loss.stet).
- **Outages** (best_case.stet). With a tank out, the best reassignment, its figures, its copper lost and
  its change in purity are right, and there are no figures just when nothing can run.
- **The tank to idle** (idling.stet). The plant can run without it, in the moves and at the figures that
  are given. Of the outages that are put to the rule, it names the best that qualifies, if any does.
- **Going back to the sample** (app.stet) only happens once you've confirmed it, though Stet's proofs
  about a page's controls are experimental.
- **Balancing, scoring, trying the arrangements, advising and listing moves** never crash.

### Only tested

Nothing else is proved. All that the page draws, its controls, Undo and saving are only tested.

- How much tanks float and a froth can carry is tested against hand-worked cases and a plain model.
- Tests check the conversion to tonnes, what each card says that its tank lifts, which names count as
  the same, that a tank added as out of service has no last duty, and that last duties change no
  suggestion.
- Tests check the choice among equal suggestions, the other words on a suggestion's loss, and the
  chart's line and count.
- Tests check that the page asks the rules about the plant, ore and target that it shows, puts each
  outage in its own row, and works out "Extra copper lost".
- The sentence above the suggestions, and that every working tank's outage is weighed for idling, are
  tested against a plain search. Beside its proof, so is the advice for up to seven tanks, and for ten
  it's compared with reference/advise.py.
- Getting the arrangements ready to be tried isn't proved not to crash. It's tested for every way that
  ten tanks can share sizes, and for every piping.
- The page tests read figures back, and compare them with the separate model in reference/. They make
  the listed moves by hand, and see that the promised figures appear. They press Apply by mouse, finger
  and space bar, set the target by drawn runs of typing, taps and slides, and check that a finger that
  scrolls changes nothing.
- The layout tests check that no suggestion is cut off, and that a phone shows the whole flowsheet. The
  chart's letters and the overload marks cover no label, and no letter covers another. A long name
  leaves the moves a quarter of the outage table from 1,024 pixels up. Words as long as
  "decommissioning" stay whole on a card from 320 pixels up, with touch or without.

## The code

    stet test           # runs the tests
    stet prove          # proves the claims
    stet release        # writes the site to site/dist

The code is in site/src/, where x.stet has its tests in x.tests and its styles in x.css.

| Part | Files |
|-|-|
| The plant and its balance | plant, ore, sample, stream, pipe, bank, arrangement, circuit, pumps |
| The search and the advice | score, layout, survey, surveyed, advice, best_case, idling |
| Words and numbers, with no state or views | figures (rounding), axis, summary (the sentence above the suggestions), flag, loss |
| The lemmas behind the claims | proofs/ |
| The state | session (what's saved, and Undo), study (the surveys), moving (moves and refusals), preview (a held tank), aiming (when a target is taken) |
| The panels | app, toolbar, scoreboard, flowsheet, board, tank_card, tradeoff, chart, suggestions, suggestion_card, outage_table, streams_table, settling |
| The dialogs | form_dialog, tank_form, ore_form, pumps_form, help |
| What the tests share | helpers.tests (plants and plain searches), pages.tests (opening and reading the page) |

At the top of the project, `stet prove` keeps proofs/found/, and `stet accept` keeps saved/. The Python
in reference/, the spec functions and the tests' plain searches repeat the code on purpose. Keep them
apart from it, or one slip would change both.

The page uses Stet's look, icons, sortable, data_table and undo, and its dialogs, menus, toasts,
tooltips and shortcuts. It leaves out extra/zoomable, since dragging on the chart sets the target, and
extra/panes and the tabs, since the board and its figures have to be seen together. There's no part
for charts, so those are plain SVG.
