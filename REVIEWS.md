# Reviews

## 2027-01-09, of 9a2214a

The built page was driven in Chromium by mouse, keyboard and an emulated touch screen, but on no real
phone. Two small bugs turned up, both on touch screens. No saved plant was lost.

### Bugs, worst first

**1. Scrolling from the chart throws away a target that has just been typed.**
- **Input:** the sample, on a touch screen 390 pixels wide. Tap the target's field, and replace 27.0
  with 30. Without pressing Enter, put a finger on the chart or the slider, and swipe up to scroll to
  the suggestions. Then tap their heading.
- **Right answer:** the target is 30.0, and the suggestions are 30.4 / 86.8 and 30.0 / 87.9, as they
  are if the swipe starts on the panel's caption. README.md says that a typed target is taken on
  leaving the field, and that a finger that scrolls the page changes nothing.
- **What it did:** the field went back to 27.0 during the scroll, with no message. The suggestions
  were still those for 27.0%, 28.2 / 89.0 and 27.8 / 89.2, which both miss the target that was typed.

**2. On some touch screens, the word "Tank" is broken on every card.**
- **Input:** open the sample on a touch screen 360 pixels wide (a common phone) or 768 (a tablet).
- **Right answer:** each name reads "Tank 4" and so on, as it does at those widths with a mouse.
  README.md says that ordinary words aren't broken on a card.
- **What it did:** all nine names are broken, as "Tan / k 4". They are at 320 and 344 pixels too,
  with or without touch. With touch, the toolbar also takes two rows at 393 pixels or less.

### For the owner to decide

- **A saved plant that can't be read is replaced without a question.** With its text cut short, the
  page shows the sample and says why. The first move then saves the sample over it, and the notice
  goes. Undo doesn't bring it back. The old text is kept in the browser as "setup.unread", but the
  page neither says so nor offers it. Nothing that was typed into the page made such a save.
- **The cleaners share one froth limit, so a card can show more than its tank's froth could carry.**
  With the "Rich" ore, Tank 7 "Lifts 5.14 t/h Cu", which is 14.9 t/h of mineral. By the help's rule,
  30 m³ carries 13.5 t/h. The board shows 30.3 / 88.2, and a limit for each tank would give 30.6 / 87.7.
- **A slow double click applies two suggestions.** On the sample, two clicks on A's Apply, 0.45 s
  apart, move Tank 9 and then Tank 6, which wasn't on offer at the first click. At 0.3 s, one is applied.
- **Escape drops what's typed in a form without asking,** though a reload asks first.
- **Some names that look the same are accepted.** "Tank1" can be added beside "Tank 1", though README.md
  says that spacing doesn't count. So can "Тank 1" with a Cyrillic Т, and a name that's only a blank
  Braille cell (U+2800).

### Tried, and found right

- 120 random plants of up to seven tanks, with piping, limits and extreme ores, against a separate
  search. The headline, suggestions and outages agreed, but for 0.1 t/day where two arrangements tie.
- About 900,000 settled circuits, run on for up to 3,000 passes in a separate model. None ran away,
  and neither purity nor recovery drifted by more than 0.03 of a point.
- Ten tanks of different sizes: advice in under 2 s, and the whole outage table in about 8 s at worst.
- "Back in service" through a suggestion, a reload, a new name, lost piping, a double click and Undo.
- Two tabs that change one tank or one field, or add the same name. Undo or Apply with a tank held.
- Commas and points in numbers, in English, Spanish, German and French. Names that hold markup.
- Not tried: two tabs that save within a few milliseconds, which README.md says can lose one save.

## 2027-01-09, of c7c3718

A second look at the same code, where the first didn't go. The released page was driven in Chromium
by mouse, keyboard and an emulated touch screen, but on no real phone. Two more bugs turned up, both
while a typed target hasn't yet been taken.

### Bugs, worst first

**1. After a target is typed, Apply makes moves that weren't on the screen.**
- **Input:** the sample, with a mouse, in a window of 1,280 by 800. Replace the target's 27.0 with 25,
  and don't press Enter. Suggestion A still reads "Tank 9 from cleaner to rougher, 28.2% pure, 89.0%
  recovered". Click its Apply once.
- **Right answer:** Tank 9 goes to the rougher, for 28.2 / 89.0. Or else nothing moves, and the
  suggestions for 25.0% are shown to choose from. README.md says that a suggestion's figures are
  those of the plant once its moves are made, and nobody chose any other move.
- **What it did:** it moved **Tank 5** from the scavenger to the rougher, for 25.7 / 89.2, with no
  message. With 29 typed, A's Apply moves Tank 7, and B's moves Tanks 5 and 7 where it listed 5 and 9.
  With 30, the click moves nothing. A tap on a touch screen does the same. Undo takes the move back.

**2. On a touch screen, a half-typed target overrules the slider that's used after it.**
- **Input:** the sample, on a touch screen 390 pixels wide. Tap the target's field, and replace 27.0
  with 30. Without pressing Enter, slide or tap the slider to 17.5. Then tap the suggestions' heading.
- **Right answer:** the field reads 17.5 and the target stays there, since that was chosen last. That's
  what happens if Enter was pressed, and the chart likewise wins over what was typed.
- **What it did:** the headline said "Meets the 17.5% target" while the field still read 30. At the
  tap on the heading, the target jumped to 30.0, with no message.

### For the owner to decide

- **The advice can call a target out of reach when idling a tank would meet it.** Pipe each of the
  sample's tanks for its own duty alone. At 26.4 / 88.7, the page says "No arrangement that can run
  reaches 27.0%". Taking Tank 9 out gives 28.3 / 87.5, which the outage table lists as a cost of
  +1.7 t/day. README.md does say that only the working tanks' duties are compared.
- **An overloaded board's CSV has no warning.** With the scavenger's froth limited to 45.0, the
  sample's streams.csv is the same as with no limit, so whoever is sent it can't tell that it can't run.
- **A move by a card's menu drops the keyboard's focus.** After "Back in service" on Tank 6, nothing
  has the focus, and Tab goes on to the target's slider, past the whole board.
- **Two tabs that save at once lose one move without a word,** as README.md warns. Timed by a script,
  it happened up to 8 ms apart, and never at 20 ms or more. One person is unlikely to manage that.

### Tried, and found right

- About 70 random drags. Each preview matched its drop, and the recovery, the verdict and the totals
  of the rougher's and scavenger's cards matched reference/balance.py. All were undone and redone.
- The pumps' loads of about 9,400 settled arrangements of the sample's tanks, run on for four times
  as many passes in the separate model. None rose by as much as 0.03 t/h.
- The CSV's figures, sorting both tables by a figure, and the largest feed with tanks of 1,000 m³.
- Names such as `__proto__`, `a"]b`, "1" and Arabic ones. Rates of 1e-7 and -0, saved and reopened.
- Double clicks on the dialogs' buttons at seven window sizes, Ctrl+Z inside a form, a drag on the
  chart that ends outside it, a phone on its side, and a browser that refuses storage.
- With ten tanks of different sizes, a step of the target's slider takes about 0.15 s.
