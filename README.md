# Flotation Cell Duty Board

A board on which a copper plant's flotation tanks are moved between rougher, scavenger and cleaner
duties. It balances the streams, including the two that are sent back, and shows what a purer
concentrate costs in lost copper. It runs in the browser, and keeps your plant there.

It's written in Stet, whose pages are experimental, and has only been tried in Chromium.

    stet run --watch    # serves it at http://127.0.0.1:8080, with Node 22.15 or later
    stet test           # runs the tests
    stet prove          # proves the claims
    stet release        # writes the site to site/dist

## Using it

- **Drag a tank** to another column, or use its menu or the keyboard. The figures change while you
  hold it. To see an arrangement that doesn't settle, give Tank 3 to the rougher and leave only
  Tank 9 cleaning.
- **Say what your plant can do.** A tank's form has the duties that it's piped for, and "Pumps" has a
  limit for each returning stream.
- **Set a purity target** by typing it, or on the chart, which maps the arrangements that can run.
- **Apply a suggestion.** Each is the best for its number of moves: the target comes first, and then
  recovery. If nothing reaches the target, a point of purity is worth five points of recovery.
- **Plan maintenance** with the table below the board, which costs each tank's outage against today's
  best. A row that misses the target also says how many points less pure, or purer, it is than that.
- **Enter your own plant** with "Ore and rates" and "Add a tank". Undo takes back any change to it,
  until the page is reloaded or another tab changes it. It doesn't cover the target. "Go back to the
  sample plant" replaces the tanks, the pumps' limits and the ore, so it asks first.

## Back in service

- A working tank that goes out of service, by any means, remembers the duty that it left, and its card
  says so. "Back in service", at the top of its menu, puts it at the foot of that duty's column, as one
  step for Undo.
- Only the latest duty is remembered, and it's forgotten once the tank is at work again. It outlasts
  editing, reordering, a suggestion and a reload, and it changes no figure, suggestion or outage.
- A tank that was added as out of service has no last duty. Nor has the sample's Tank 3, or one that's
  out in a plant that was saved before duties were remembered.
- If a tank is no longer piped for its last duty, its card still names that duty, but the item reads
  "Back in service (not piped)" and can't be chosen until the piping is restored.
- The item goes by the newest saved plant. It does nothing if another tab has put the tank to work.

## Idling a tank

- The suggestions keep every working tank at work. So when the sentence above them says that the target
  is out of reach, or that nothing can run, it says that it means with all these tanks working.
- Once the whole outage table is worked out, that sentence also names a tank to idle. If the target is
  out of reach, it's the best row that meets it. If nothing can run, it's the best row that can, and
  the sentence says whether that meets the target. With no such row, no tank is named.
- It gives the row's figures after reassignment, says how many more moves those take, and has a link
  to the row. "Best" is as for suggestions, and any of a tie may be named.
- **Idling two tanks isn't tried,** so it might do where no tank is named.

## Piping and pumps

- A tank is piped for at least one of the three duties, and is never on one that it isn't piped for.
  A move that would put it there is refused, with the reason. Any tank can go out of service.
- A limit is in t/h of solids, in tenths from 0.1 to 100,000, or blank for none. A settled arrangement
  is **overloaded** if the scavenger's froth or the cleaner's tail, to the nearest tenth, is more than
  its limit. Limits never change a balance, so an overloaded board keeps its figures, with a warning.
  The flowsheet marks the stream with its solids and its limit, whether copper or rock is drawn.
  The streams' CSV doesn't mark an overload.
- An arrangement **can run** if the piping allows it, it settles, it makes a concentrate, and it isn't
  overloaded. The suggestions, the outages and the chart's dots and line are only of those. Any that
  can run is better than a board that can't.
- An outage has no cost if nothing can run after it, or if nothing can run today. That includes the
  outage of the last working tank, which leaves no concentrate.
- The chart counts an arrangement once, however many ways tanks of one size could make it. One that's
  overloaded is counted as such even if it makes no concentrate.
- The sample, and plants that were saved before there was piping, are piped for everything and have
  no limits.

## The model, and what was decided

The brief leaves these open.

- The scavenger's froth and the cleaner's tail both return to the rougher. With no cleaner, the
  rougher's froth is the concentrate.
- There's one mineral and one rock, each with a first-order rate for each duty. A tank is well mixed
  and 85% pulp, and its time goes by the pulp that its bank is fed. A cleaner's froth can only carry
  so much. The sample's figures are made up, and the model hasn't been checked against a real plant.
- The cleaners share one froth limit, which is the sum of what each one's froth can carry. So a card
  may say that its tank lifts more than its own froth could.
- The plant starts empty and is run a pass at a time. **Settled** means that within 100 passes, the
  returning streams came to change by no more than 0.01% of the feed in a pass. That's the limit,
  even for an arrangement that would settle later. A settled one's figures could still drift: in
  random trials by 0.01 of a point for usual ores, and by 0.24 where rock floats faster than mineral.
- Purity and recovery are compared as they're shown, to a tenth of a point, so 29.96% meets a target
  of 30.0%. Of arrangements that tie on both, any may be offered.
- Meeting the target is **better** than missing it. Of two arrangements that meet it, the better
  recovers more, so purity beyond the target isn't worth a move. Of two that miss it, the better has
  the higher sum of five times its purity plus its recovery, and on equal sums it recovers more. So a
  suggestion may be less pure than the board.
- A typed target is in tenths from 0 to 100. It's taken at Enter, or on leaving the field. A choice on
  the chart or the slider replaces whatever is typed. A finger there chooses once it slides sideways
  or lifts, so one that scrolls leaves both the target and the typing as they were.
- Apply makes just the moves that stood beside it when it was pressed, and then takes a typed target.
  If those moves leave the list during the press, as when another tab sets a target, it makes none.
- Volumes are whole cubic metres, and copper lost is shown to 0.1 t/day. If a suggestion's loss shows
  as the same tenth as the board's, it "loses under 0.1 t/day more" or "saves under 0.1 t/day", as the
  recovery shown falls or rises. It "loses the same" only if that's the same too.
- Names that differ only in case, spacing or invisible characters count as the same name.
- The board holds ten tanks, so that every arrangement can be tried. There are at most 59,049.

## The rules, and how they're kept

The proofs are about the calculations and the changes to a plant. **What the page draws, its controls,
Undo and saving are only tested,** unless a rule below says otherwise. The proofs also take as given
how much a bank floats and how much its froth can carry (bank.stet), so "best" means best in this model.

**In a settled result, the copper and rock that leave match what entered, within 0.01%.**
This is proved of the mineral and of the rock, for any ore and any tanks (circuit.stet), and the copper
is a fixed share of the mineral. It's also proved that the result comes from running the ore that was
asked for through each duty's volumes and rates, starting from an empty plant. Flows are whole
milligrams an hour, so rounding loses nothing. Converting them to tonnes is only tested.

**Each tank has exactly one duty or is out of service.**
It's proved that no two tanks share a name, that each is in its own duty's column and no other, and
that a move loses no tank and changes no other's duty (plant.stet). Each duty is proved to be balanced
with just its own tanks' volumes (arrangement.stet). A saved plant is checked as it's read, and is
refused if it lists a tank twice. It's proved that a new or changed name is refused if it counts as the
same as another. Which names count as the same is only tested: "Tank1" and "Tank 1" don't, and nor do
letters of different alphabets that look alike.

**No tank is ever on a duty that it isn't piped for.**
No plant can hold such a tank, and a form or a saved plant is checked for one as it's read. It's proved
that a move is refused just when the tank isn't piped for the duty, that the plant is then unchanged,
and that going out of service is never refused (plant.stet).

**"Back in service" only puts a tank on the duty that it last had, and changes no other's.**
It's proved that a working tank that's moved or edited out of service remembers the duty that it left,
and keeps it through edits and reordering (plant.stet) and through any suggestion (advice.stet). Going
back is proved to put it at the foot of that duty, and to leave the others as they were. If it has no
last duty, or is no longer piped for it, nothing changes. A working tank can't have a last duty. That
a tank that's added as out of service has none is only tested.

**A tank that's out of service does no work, whatever it remembers.**
It's proved that its volume counts towards no duty, that last duties change no balance
(arrangement.stet), and that no suggestion puts it to work (advice.stet). That last duties change no
suggestion is only tested.

**An overload is named just when there is one.**
It's proved that a stream counts as overloaded just when the balance has settled and that stream's
solids, to the nearest tenth, are over its own limit. The load that's given is that stream's
(pumps.stet). A balance is worked out without the limits, so they can't change it.

**An arrangement whose returning streams don't settle is flagged, and never recommended.**
It's proved that an arrangement counts as settled just when one of its first 100 passes changes the
returning streams by no more than the tolerance. The run stops at that pass, so nothing is proved of
later ones (circuit.stet). It's proved that every suggestion settles, and that making just its listed
moves, in any order, gives the arrangement that was balanced (advice.stet).

**The flag never blames a material that has settled.**
It's proved that the flag's words name copper just when the last pass changed the copper that's sent
back by more than the tolerance, and likewise rock (suggestions.stet). The chart of what's sent back
draws the rock when only the rock is still changing, and otherwise the copper.

**The advice can be acted on.** These are proved for any ore, target and limits, and up to ten tanks
of any sizes and piping (advice.stet). Only arrangements of the working tanks that can run are compared,
and "better" is as it's given above. They're compared by purity and recovery to a tenth of a point, so
one that ties with a suggestion may lose a little less copper.
- Every suggestion can run, and each tank that it names is piped for its move.
- Its purity, recovery and copper lost are those of the plant once its moves are made.
- It's better than the board, and never moves a tank into or out of service. A board that can run
  and meets the target is never told to miss it or to recover less.
- If the board can run, the suggestion is purer or recovers more. One that misses the target gives up
  no more than five points of recovery for each point of purity that it gains.
- A board that can't run is always offered something, unless nothing can.
- Each suggestion takes more moves than the one before it and is better, and nothing does better in
  as few moves. The last is the best there is, so there's only none when nothing beats the board.
- It wastes no copper: nothing that's as pure recovers more in as few moves. For the last suggestion,
  or for the board if there's none, that holds for any number of moves.
- If the target can be met, every suggestion meets it.
- If some moves would beat the board, a suggestion does at least as well in no more moves. The
  exception is where they miss a target that can be met.
- It's said to lose the same just when its loss and its recovery both show as the board's do
  (suggestions.stet). The other words on its loss are only tested.
- Advice is only given once every arrangement has been tried, for the same ore, tanks, piping and
  limits (surveyed.stet).
- With a tank out, the best reassignment, its figures and its copper lost are right, and there are no
  figures just when nothing can run. So is how much less pure, or purer, it is than today's best
  (prospect.stet). Putting those in the right row of the outage table, and working out its "Extra
  copper lost", are only tested.

**A tank is named to idle only if the plant can run without it, at the figures given.**
It's proved that with that tank out, the number of moves that's given leads to a plant that can run,
at that purity and recovery. It's also proved that a tank is named just when one of the outages is a
way out, as "Idling a tank" has it, and that none of them is better (idling.stet). That the outages
are those of all the working tanks at the target shown, and the sentence's words and link, are only
tested, against a plain search.

**Your plant is never replaced by the sample unless you've confirmed it.**
That's proved of "Go back to the sample plant" (app.stet), though Stet's proofs about a page's controls
are experimental. What its question says is only tested. There are two exceptions, which don't ask.
Undo and Redo may step to the sample. It also stands in for a saved plant that can't be read, and your
next change then saves over that plant.

**Balancing, scoring, trying the arrangements, advising and listing moves never crash.** That's proved.
Other steps, such as getting the arrangements ready to be tried, aren't proved not to. That one is
tested for every way that ten tanks can share sizes, and for every piping.

**Only tested:**
- How much each bank floats and a froth can carry, against hand-worked cases and a plain model, and
  how much each card says that its tank lifts.
- Which of two equally good suggestions is offered, the chart's line of best trades, and its count of
  the arrangements that the piping allows, that didn't settle and that were overloaded.
- That the page asks the rules about the plant, ore and target that it shows, and doesn't apply a
  suggestion once another tab has changed the plant, its limits or the ore.
- That the target is the last valid one chosen, through drawn runs of typing, taps, slides and scrolls.
- That Apply makes only the moves that stood beside it, by mouse, finger or space bar.
- All that the page draws, including the headline figures, the flag and its chart, the overload
  warning and marks, and the sentence above the suggestions. The page tests read figures back, and
  compare them with those of the separate model in reference/. They also make the listed moves by
  hand, from the suggestions and from the outage table, and see that the promised figures appear.
- That no suggestion is cut off, that the chart's letters are clear of its axes' labels and of each
  other, and that a long name leaves the moves a quarter of the outage table in a window of 1,024
  pixels or more.
- That a phone shows the whole flowsheet, and that its overload marks cover no other label.
- That ordinary words, up to the length of "decommissioning", aren't broken on a card at widths from
  320 pixels up, with touch or without. Below 360, the duties are stacked to make room.
- Dragging, the forms, typing the target, Undo and saving. A form outlasts a click outside it, and a
  reload asks first. A finger that scrolls the page changes nothing.
- That nothing but going back to the sample erases another tab's work, even if this tab hasn't heard
  of it. Two saves within a few milliseconds can still lose one, since the browser has no lock.

Beside its proof, the advice is tested against a plain search of up to seven tanks, and with and
without piping and limits, and for ten tanks against reference/advise.py.

## The code

It's all in site/src/. The top folder's proofs/found/ is kept by `stet prove`.

| Part | Files |
|-|-|
| The rules, with no page in them | plant, ore, stream, bank, arrangement, layout, circuit, pipe, pumps, score, survey, surveyed, advice, prospect, idling |
| The lemmas behind their claims | proofs/ |
| The state | session (what's saved, and Undo), preview (a drag), study (the surveys) |
| The views | app, and a file for each panel and dialog |

It uses Stet's look, icons, sortable, data_table and undo, and its dialogs, menus, toasts, tooltips
and shortcuts. It leaves out extra/zoomable, since dragging on the chart sets the target, and
extra/panes and the tabs, since the board and its figures have to be seen together. There's no part
for charts, so those are plain SVG.
