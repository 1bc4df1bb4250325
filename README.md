# Where Was This Sketched

This is a game that teaches hikers and map lovers to read a contour map. A volcanic island has just
risen. You have its chart, and a few seconds to see its skyline from sea level, as a passing sailor
sketched it. You put your boat where you think that view was seen. Then you watch it sail to the
true spot, while the summits change order and hide behind each other.

## How to run it

The game is a web page that's written in Stet and drawn on 2D canvases. Stet's pages are
experimental, and this one has only been tried in Chromium. Run these commands from the project's
top folder.

    stet run --watch                 # serves http://127.0.0.1:8080, and needs Node 22.15 or later
    stet prove --thorough            # proves the claims
    stet test --thorough --scripts   # runs the tests, and needs Chromium and Python 3.10
    stet release                     # writes the site to site/dist, which works in any folder

## How to play

1. **Practice.** Drag the boat round the island that the page opens on, and the view follows it.
2. **Take a look.** A voyage has five islands, and each lies in fog. The fog lifts for 10 seconds on
   the first, and for 6 on the last. That glimpse is the sketch. You can pay points for a second
   look.
3. **Make notes** if you like, such as "2 left of 1". The chart hatches the water that they rule
   out.
4. **Place your boat** in the ring of darker water, by pointer or arrow keys, and drop anchor. The
   closer you are to the true spot, the more you score.
5. **Watch the reveal.** It names a clue that you missed. You can scrub through the boat's passage,
   or steer anywhere to compare the view with the sketch's red outline.

After the fifth island, a logbook adds up your score, and lets you revisit each reveal.

### An example

Start the page, and open <http://127.0.0.1:8080/?voyage=42>.

1. Press "Sail voyage 42", and then "Take a look".
2. Type `2` `l` `1`, which notes "2 left of 1".
3. Press any arrow key once. That puts your boat in the south, at 180°, 3.0 km out.
4. Press "Drop anchor".

The boat sails to the true spot, at 190°, 3.0 km out, and the page says:

> **Close by. 520 m off, for 85 points**
>
> Summits 2 and 1 are closer together in the sketch than from your guess. A gap closes as you near
> the line through them.
>
> 2 left of 1: true

## What is proved, and what is only tested

Stet proves, for every input, the scoring, the numbering and hiding of summits, the choice of a fair
spot and of a clue, and where a note is true. Each rule below says how far its proof goes.

No proof covers a canvas's pixels, the layout or a press, and the proofs are about calls that
return. That the page hands each rule the right values is only tested. So is the geometry that the
proved rules share: the distance between two spots, where a summit appears in a view, and how tall
it looks.

## The rules

### The chart and the view

**The chart and every skyline come from one grid of heights.** The view always faces the middle of
the island, spans 110°, and stretches heights by about a third. The light is always from the left,
so it doesn't give the bearing away. After the browser resets its graphics, the chart and the view
come back by themselves.

- None of this is proved. Tests check the rings, the tints, the skyline and a reset. The chart's
  lettering was only checked by eye.

### Summits

**A summit is a point of the grid that's at least 250 m high, and tops all others for 250 m each
way.** A tie goes to the northeast. Summits are numbered once each, from the highest down, and each
keeps its number from every spot, all through the reveal.

- That's proved, as is that a summit's height is the grid's. So is that the chart and the view each
  call for one badge for every summit, with its number, and that the chart's are placed by the grid.
- What reaches the canvas, and at which pixel, is only tested.

**A summit is hidden if another hill covers its top, however slightly.** Otherwise it counts as
seen, even if too little of it shows to make out. Ground within 350 m of a summit counts as its own
hill. Steam, clues, captions and the notes' verdicts all go by this.

- It's proved that a summit is hidden just when a sample of the ground that's over 350 m short of
  it, on the line of sight, looks higher.
- It's only tested that the samples lie 12.5 m apart and miss little of a crest, and that 350 m
  tells one hill from another.

### Fair puzzles

**A viewpoint is rejected if it has a twin,** which is a distant sampled spot that looks nearly
identical. The game samples 216 spots, at every fifth degree and three distances. "Distant" is 1 km
or more. Two silhouettes are "nearly identical" if, laid over each other, they share at least 85% of
the area that either covers.

- It's proved that a puzzle's spot has no twin, by that formula, and that an island is refused only
  if every viewpoint that's tried has one.
- Tracing the skylines, which viewpoints are tried, and that the samples cover the open water are
  only tested.

**If an island is refused, another is raised.** A first or second island needs that about once in
3,000. After eight refusals, the island is borrowed from voyage 7.

- It's proved that this search ends, and raises at most one island beyond those refusals.
- That voyage 7's islands are fair is tested, and checked on every call that borrows one.

**No puzzle's island or spot may ever change,** since people share links to them. An island isn't
saved, and is raised again from the voyage's number. Today's voyage is the same for everyone on that
date.

- This is only tested, on 22 puzzles and four whole voyages.

### Looks and scores

**An island allows two looks, and one guess after at least one of them.** A miss is measured to the
nearest 10 m. One of up to 150 m gets 100 points, and each 25 m or part of it beyond that costs one.
A second look costs 15, no island scores under 0, and the total is the islands' sum. A glimpse
pauses while the tab is hidden.

- The looks, the guess and the points are proved. So is that nothing changes an earlier guess, and
  that neither a smaller miss nor fewer looks ever scores less. An island's count of looks is proved
  to be 0 until you reach it, never to go down, and to be fixed by its anchor.
- The figures that the page shows, each glimpse's length and pause, and that placing the boat gives
  nothing away are only tested.

**The glimpse, the score and the reveal all use one true spot.** The first look saves that spot with
the voyage, so it holds even if a reload brings a newer page that would choose another.

- It's proved that the first look fixes the spot, that nothing moves it afterward, and that the
  guess is scored against it.
- Saving it, and showing the glimpse and the reveal from it, are only tested.

### Steam

**Steam marks summit 1.** The practice island and a voyage's first two always steam. Those two are
only sketched from where summit 1 is seen, and its own hill covers its top by at most 8 m.

The other three islands have cooled, and each starts cool, whatever you did on the one before. **A
cooled island shows no steam until your second look. Then it stirs, and steams again, unless summit
1 is hidden from the true spot.** A stirred glimpse's caption is "Steam marks summit 1", and every
other glimpse's is "What the sailor saw". An island that has stirred goes on steaming in its reveal,
after a reload and from the logbook too. That follows from the saved looks and spot, so it holds for
a voyage that an older page saved. One that hasn't stirred stays cool in its reveal. In practice or
a reveal, the plume rises from behind any ground that hides summit 1.

The words before the first look don't tell whether an island would stir. A second look costs and
lasts the same either way, and steam changes no score or clue.

This has two limits. About one cooled island in seven can't stir, such as voyage 16's third, since
its steam would seem to rise from the peak in front, and its spot can't move. And any sliver of
summit 1 is enough, on any island. In about one steaming sketch in 125, it clears the hill in front
by under 10 m, which is a pixel or so. On voyage 59's second island, it clears by under a meter, so
the steam seems to be summit 3's.

- It's proved that the first two puzzles' spots don't hide summit 1, and that an island stirs just
  when it's cooled, has had two looks and doesn't hide summit 1.
- The rest is only tested, including the 8 m limit and where and when a plume is drawn.

### Notes

From an island's first look until you anchor, you can note how two summits stand. Beside "Note",
press a summit's number, then "left of" or "in front of", and then another summit's. By keys, that's
`2` `l` `1` or `2` `f` `1`, wherever the focus is. Press a note to remove it. Backspace drops a
half-made note, or else removes the last one. None of this costs anything, moves the boat or pauses
a glimpse.

**Water is left clear just where the view would bear out every note,** so true notes never hatch the
true spot. "2 left of 1" is true from a spot if summit 2 stands left of summit 1 in the view from
there. Exactly in line isn't left. "2 in front of 1" is true if they stand at most 3° apart, and
summit 2 is the nearer. A hidden summit counts where it stands, and places that differ by under a
billionth of a degree or a meter count as equal.

Each note rules a line through its summits. You may still anchor in hatched water. The page says
whether your boat fits your notes, or names the first that it breaks. If no spot at a whole degree
and a whole 100 m fits them all, it says instead that they leave "little or no water".

- It's proved where a note is true, with the summits placed as the clues place them. So is whether a
  boat fits, which note it breaks first, and whether any such spot fits them all.
- The lines, the messages and the hatching are only tested. Within about 35 m of its edge, the
  hatching is only checked in five examples.

**An island has at most four notes, in the order made, and anchoring fixes them for good.** A new
note about the same two summits replaces the old one, and goes last. Any other beyond four is
refused. Each island starts with none. They're saved with the voyage, but the practice island's
aren't, and go when you set sail.

The reveal keeps the lines and the hatching, judges each note from the true spot, and says which of
its summits the sketch hid. The logbook counts the true notes, if the voyage had any notes.

- The order, the replacing and the refusing are proved. So is that a voyage takes notes only from a
  first look to its anchor, that they change nothing else in it, not even the score, and that the
  next island has none.
- Saving them, the practice island's notes, the verdicts' words, the logbook's count, and that a
  note leaves the boat and the glimpse alone are only tested.

**Until you anchor, notes give nothing away.** That's only tested.

### The reveal

**The boat sails from the guess to the true spot,** by the shorter way round, and stays 2.6 to
3.4 km from the middle.

- That course is proved, and so is that every offshore point of the grid is under water.
- It's only tested that "offshore" begins 2.1 km out, and that the page and the skyline follow the
  course.

**Whatever a clue says is true of the two views.** A guess within 150 m only gets praise. Otherwise
the clue is the first of these that applies: the island's size, two summits' order, a hidden summit,
a gap between summits, how tall a summit looks, and where one stands across the view. The last two
name a summit that shows in both views. For height, it's the one whose height over its distance
changes by the greatest ratio, if that's 1.1 or more. For place, it's the one that has moved by the
greatest angle, if that's 2° or more. A tie goes to the lower number. Failing all those, the summits
"stand much the same", which allows for two that are nearly in line to trade places.

If a clue speaks of the line through two summits, that's ruled in red. A gap clue only does so where
the line leads the right way, by over a billionth of a meter: "farther apart" with the true spot
farther from the line than the guess, or "closer together" with it nearer. Otherwise, as in a tie,
it says that the sailor was nearer to the pair or farther from it, which means the point midway
between them.

- It's proved that the clue is of the first kind that applies, by the limits in
  site/src/rules/clue_spec.stet, and that a gap clue has the right ending. What it says of order,
  hiding, gap, height or place, and "closer in" or "farther out", is proved true of the two views as
  the game works them out. So is that the summit named for its place has moved the most, and that
  "much the same" is only said when no other clue applies.
- The words, the red line, ties, and which summits the other clues name are only tested. So are the
  remarks that the guess had the right side, that the island looks larger or smaller, and that the
  sailor was nearer to a summit or a pair, or farther.

### Saved voyages

**Sailing one voyage never loses another.** A reload keeps your score and the looks that you've
used, but not a boat that hasn't anchored. A tab keeps them for every voyage that it has sailed, so
coming back to one takes it up where it was, even if it's over. Leaving a voyage forgets that one,
and closing the tab forgets them all. The rules about looks, guesses and notes hold for one sailing,
so a voyage starts afresh once it's been left, or in a new tab.

- It's proved that keeping or forgetting a voyage leaves every other one as it was.
- That the page keeps each move, and takes a voyage up again, is only tested.

**Going Back never takes back a look or a guess.** A page that the browser wakes from its cache
shows what a later page in the tab has saved, as a reload would. If that page left the voyage, it's
back at the first screen. This rests on the tab's storage, and the page says so if a move couldn't
be saved.

- This is only tested, by changing the save under an open page. A real Back was checked by hand.

### Unmeant presses

**A press that began before its button was on the screen never takes a look, drops anchor or leaves
a reveal.** That holds however slow the page is, and for Enter on the chart too. A button counts as
shown two frames after it's first drawn, and isn't on the screen while a dialog is open over it. On
a button, a held Enter or a quick second one doesn't go on to take a look or drop anchor either.

- This is only tested, by touch, mouse and keys.

### On a phone

**Notes are made and removed with the whole ring in sight, and nothing covers a glimpse.** That
holds at 390 by 800, 844 by 390 and 667 by 375, as at 1280 by 720. At those three phone sizes, a
second look's plume, caption and countdown are in sight with the whole ring too. On a phone, the
notes come before the page's other words, which may need a scroll.

On an upright phone that's at least 736 pixels high, the chart shrinks just enough to make room for
the notes. On a shorter one, it keeps its size, and the notes are a scroll away. In a reveal on a
narrow screen, the chart shrinks to make room for the result and the whole clue. At 390 by 800,
those are in sight with the view, the chart and the buttons, but the words before a first look are a
scroll away.

On a phone held sideways (577 to 992 pixels wide, and up to 480 high), the chart, the summits'
heights and the buttons stay at the right. The view and the words are at the left, and scroll if
they have to. At 844 by 390 and 667 by 375, the view, the chart, the heights and the buttons are in
sight at every stage. At 844 by 390, so are a reveal's result and its whole clue, and the view is at
least 300 pixels wide. If there are verdicts on notes, the words scroll under the view, which is a
little smaller on a screen under 736 pixels wide. On one that's under 272 pixels high, the view
scrolls with them.

**"More to read" shows while any of a reveal's words are below the screen,** or on a narrow screen,
under the buttons. The verdicts count among those words. Each press brings the first unread words
into sight, and skips none. The button is in the row with the others, so it covers neither the
slider nor the clue.

- These layouts are only tested, in Chromium and with one font.

## Other limits

- **A spot that isn't sampled can look like the sketch.** In about a quarter of puzzles, one that's
  1 km or more away shares 85% to 90% of it. On voyage 72's fourth island, a guess at 295°, 2.8 km
  out, matches 89% and is 5,480 m off.
- **An island may have fewer summits than usual.** Voyage 69's first has two.
- **On a rare island, a ridge that's over 350 m long can hide its own summit.**
- **A reload ends a glimpse,** and neither Help nor the question about leaving pauses one. The look
  is spent either way.
- **An older page didn't save the true spot until the anchor.** A voyage that it saved between a
  glimpse and its anchor takes the puzzle's spot.
- **The keys for notes go by the character typed,** so some keyboards need the buttons. On a Russian
  layout, or with Shift, `l` and `f` do nothing, and a French layout needs Shift for the numbers.
- **A press is timed by the browser's clock,** which moves in ticks. One that the page hears within
  the tick in which it was made never counts as early.
- **On a sideways screen that's under about 240 pixels high, a reveal's three buttons can outgrow
  their row.** At 727 by 195, the last one's edge is off the screen.

## For a programmer

- The rules are in site/src/rules, the canvas code is in site/src/drawing, and the state and the
  views are in site/src.
- The page tests share the helpers in site/src/testing. The rules' tests share shapes.tests,
  fixtures.tests and truths.tests, in site/src/rules. The scripts in test/ play the built site in
  real time.
- The spec functions, the figures in claims and the models in truths.tests repeat the code on
  purpose, so keep them apart from it.
- The tests know the figures of DejaVu Sans and of Liberation Sans, so another system font may need
  its own in site/src/testing/figures.tests.

The page uses Stet's look, icons, dialog, toasts, tooltips, shortcuts and extra/data_table. It
leaves out extra/zoomable, since a drag on the chart has to steer the boat, and the whole ring of
water has to stay in sight. Notes use plain buttons, and not widgets/menus, whose boxes could cover
the ring or a glimpse. A refused note isn't a toast, for the same reason. The question about leaving
is an `AlertDialog`, since `dialog.confirm` doesn't tell when its button was pressed.
