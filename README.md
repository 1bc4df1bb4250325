# Where Was This Sketched

A volcanic island has just risen. You have its contour chart, and a few seconds to see its skyline
from sea level. Put your boat where that view was seen, and then watch it sail to the true spot as
the summits change order and hide behind each other.

It's a web page written in Stet, and drawn on 2D canvases. Stet's pages are experimental, and this
one has only been tried in Chromium.

    stet run --watch                 # serves the page, and needs Node 22.15 or later
    stet prove --thorough            # proves the claims
    stet test --thorough --scripts   # runs the tests, and needs Chromium and Python 3.10
    stet release                     # writes the site to site/dist, which works in any folder

## Limits

- **No puzzle's island or spot may change,** since people share links to them. An island isn't saved,
  and is raised again from the voyage's number.
- **Where another hill hides summit 1, a second look has no steam.** It has the usual caption, and still
  costs 15 points. That's about one cooled island in seven, such as voyage 16's third. Steam there would
  seem to rise from the peak in front, and the spot can't move.
- **Any part of a steaming summit is enough.** On voyage 59's second island, summit 1 clears the hill
  in front by under a meter, so the steam seems to be summit 3's. About one steaming sketch in 125
  clears by under 10 m, which is a pixel or so. That little is enough for a cooled island to stir, too.
- **Twins are sought only among the sampled spots.** In about a quarter of puzzles, an unsampled spot
  1 km or more away shares 85% to 90% of the sketch. On voyage 72's fourth island, a guess at 295°,
  2.8 km out, matches 89% and is 5,480 m off.
- **An island may have fewer summits than usual.** Voyage 69's first has two.
- **An older page's save that has no spot takes the puzzle's.** That's a voyage which it saved between
  a glimpse and its anchor.
- **A reload ends a glimpse,** and neither Help nor the question about leaving pauses one. The look is
  spent either way.
- **The keys for notes go by the character typed,** so some keyboards need the buttons. On a Russian
  layout, or with Shift, `L` and `F` do nothing, and a French layout needs Shift for the numbers.

## How to play

1. **Practice.** Drag the boat round the first island, and the view follows it.
2. **Take a look.** A voyage has five islands. The fog lifts for 10 seconds on the first, and for 6
   on the last. A second look costs 15 points, and can make a cooled island steam.
3. **Place your boat** in the ring of darker water, by pointer or arrow keys, and drop anchor. A
   guess within 150 m gets 100 points, and every 25 m beyond that costs one. On a button, a held
   Enter or a quick second one doesn't go on to take a look or drop anchor.
4. **Watch the reveal.** It names a clue that you missed. You can scrub through the passage, or
   steer anywhere to compare the view with the sketch's red outline.

Today's voyage is the same for everyone on that date, and a voyage's address leads a friend to the
same islands. A reload keeps your score and the looks that you've used, but not a boat that hasn't
anchored. A tab keeps them for every voyage that it has sailed, so coming back to one takes it up
where it was, even if it's over. Leaving a voyage forgets that one, and closing the tab forgets them
all. A glimpse pauses while the tab is hidden.

### Steam

The practice island and a voyage's first two always steam from summit 1. The other three have cooled,
and each starts cool, whatever you did on the one before.

- A cooled island stirs for your second look, and steams from summit 1. That glimpse's caption is "Steam
  marks summit 1". Every other glimpse's is "What the sailor saw".
- An island that has stirred goes on steaming in its reveal, after a reload and from the logbook too.
  That follows from the looks and the spot that are saved, so it holds for older saves.
- It stays cool, in its reveal too, if you anchor after one look, or if summit 1 counts as hidden from
  the true spot. The words before the first look are the same either way, so they give nothing away.

### Notes

From an island's first look until you anchor, you can note how two summits stand. Beside "Note", press
a summit's number, then "left of" or "in front of", and then another summit's. By keys, that's `2` `L`
`1` or `2` `F` `1`, wherever the focus is. Press a note to remove it. Backspace drops a half-made note,
or else removes the last one. None of this costs anything, moves the boat or pauses a glimpse.

- "2 left of 1" is true from a spot if summit 2 stands left of summit 1 in the view from there. Exactly
  in line isn't left. "2 in front of 1" is true if they stand at most 3° apart, and summit 2 is the
  nearer. A hidden summit counts where it stands.
- Notes are listed in the order made. A new one about the same two summits replaces the old one, and
  goes last. Any other beyond four is refused.
- Each note rules a line through its summits, and the ring is hatched wherever any note is false. You
  may still anchor there. The page says whether your boat fits your notes, or names the first that it
  breaks. If no spot at a whole degree and a whole 100 m fits them all, it says that instead.
- The reveal keeps the lines and the hatching, judges each note from the true spot, and says which of
  its summits the sketch hid. If the clue speaks of the line through two summits, that's ruled in red.
  The logbook counts the true notes, if the voyage had any notes.
- Each island starts with none. They're saved with the voyage, and anchoring fixes them for good. The
  practice island's aren't saved, and go when you set sail.

### On a phone

At 390 by 800, 844 by 390 and 667 by 375, as at 1280 by 720, notes are made and removed with the whole
ring in sight, and nothing covers a glimpse. On a phone, they come before the page's other words, which
may need a scroll. On an upright one that's at least 736 pixels high, the chart shrinks just enough to
make room for them. On a shorter one, it keeps its size, and the notes are a scroll away.

At those three phone sizes, a second look's plume, caption and countdown are in sight with the whole
ring. At 390 by 800, the words before a first look are a scroll away.

The notes' verdicts count among a reveal's words. "More to read" is in the row of buttons, so it covers
neither the slider nor the clue.

On a narrow screen, the chart shrinks in a reveal to make room for the result and the whole clue. At
390 by 800, those are in sight with the view, the chart and the buttons. While any of a reveal's words
are under the buttons or below them, a "More to read" button shows. Each press brings the first unread
words into sight, and skips none.

On a phone held sideways (577 to 992 pixels wide, and up to 480 high), the chart, the summits' heights
and the buttons stay at the right. The view and the words are at the left, and scroll if they have to.
At 844 by 390 and 667 by 375, the view, the chart, the heights and the buttons are in sight at every
stage. At 844 by 390, so are a reveal's result and its whole clue, and the view is at least 300 pixels
wide. "More to read" shows while any of a reveal's words are below the screen. If there are verdicts,
the words scroll under the view, which is a little smaller on a screen under 736 pixels wide. On one
that's under 272 pixels high, the view scrolls with them. These layouts are only tested, in Chromium and
with one font.

### The view

The view always faces the middle of the island, spans 110°, and stretches heights by about a third.
The light is always from the left, so it doesn't give the bearing away.

## The rules that it keeps

The rules are in site/src/rules, the canvas code is in site/src/drawing, and the state and the views
are in site/src. The scripts in test/ play the built site in real time. The proofs are about calls that
return, and none covers a canvas's pixels. That the page hands each rule the right values is only
tested. So is the geometry that the proved rules share: the distance between two spots, where a summit
appears in a view, and how tall it looks. The rules about looks, guesses and notes hold for one sailing
of a voyage. Leaving it, or opening its link in a new tab, starts it afresh.

**The chart and every skyline come from one grid of heights.** The shapes that raise an island are
thrown away once the grid is filled, so there's nothing else to draw from.
- Proved: a point of the grid is a summit just when it's at least 250 m high, and tops all others for
  250 m each way. A tie goes to the northeast. A summit's height is the grid's height at that place.
- Only tested: reading the grid, at its points and between them. The rings and their labels lie at
  the grid's heights. On each island of one voyage, the chart's tints follow the grid, and the
  painted skyline matches a separate, plain model of the view to within four pixels. The lettering
  of heights and compass points was only checked by eye.

**A viewpoint is rejected if a distant sampled one looks nearly identical.** The game samples 216
spots, at every fifth degree and three distances. "Distant" is 1 km or more. "Nearly identical" is
when two silhouettes, laid over each other, share at least 85% of the area that either covers.
- Proved: none of those 216 spots is both distant from a puzzle's spot and nearly identical to it. A
  spot between them may be (see Limits). An island is refused only if every viewpoint that's tried on
  it has such a twin. The percentage follows that formula.
- Only tested: tracing the skylines, against a plain model, which viewpoints are tried, and that the
  samples cover the open water.

**The search for a fair island ends.** If an island is refused, another is raised, which about one
steaming puzzle in 3,000 needs. After eight refusals, the island is borrowed from voyage 7.
- Proved: the search always ends, and raises at most one island beyond the refusals that it allows.
- Only tested: that all five of voyage 7's islands are fair. That's also checked on any call that
  borrows one, which would panic before it gave an unfair puzzle.

**A summit is hidden if another hill covers its top, however slightly.** Otherwise it counts as seen,
even if too little of it shows to make out. Steam, clues, captions and the notes' verdicts all go by
this. Ground within 350 m of a summit counts as its own hill, so on a rare island, a longer ridge can
hide its own summit.
- Proved: the game samples the ground along the line of sight, and a summit is hidden just when a
  sample that's over 350 m short of it looks higher.
- Only tested: that the samples lie 12.5 m apart and miss little of a crest, and that 350 m tells
  one hill from another as the valleys in the picture do.

**If an island steams, summit 1 can be seen in its sketch.** A second look at a cooled island has steam
just when the reveal would count summit 1 as seen from the true spot. The first two islands also choose
a spot from which summit 1's own hill covers its top by at most 8 m. In practice or a reveal, the plume
rises from behind any ground that hides summit 1.
- Proved: on the first two islands, summit 1 isn't hidden from the spot that the puzzle chooses. With
  two looks, a cooled island stirs just when summit 1 isn't hidden from its true spot. A sliver is enough
  for both, so the steam can still seem to rise from the peak in front (see Limits).
- Only tested: the 8 m limit, and that a plume is drawn at summit 1 just when it should be.

**Until your second look, a cooled island shows no steam.** That look costs and lasts the same whether
or not the island stirs, and steam changes no score or clue.
- Proved: only the last three islands stir, and only with two looks. Each island has its own count of
  looks, which is 0 until you reach it, never goes down, and can't change after its anchor.
- Only tested: that the page has no steam on a cooled island before its second look, which is checked
  after every event of every page test. Also the captions, the second look's length, reloads, revisits
  and older saves. The rules for scores and clues are never told whether there's steam.

**Every voyage's link always leads to the same islands and spots.**
- Only tested: the summits' heights and the spot of 22 puzzles, and the whole grid and the spot of
  every island on four voyages.

**Each summit keeps its number throughout the reveal.**
- Proved: summits are numbered once each, from the highest down, and each has that same number from
  every spot. The chart and the view each call for one badge for every summit, with that summit's
  number. The chart's badges are placed by their summits' places on the grid.
- Only tested: what reaches the canvas, and at which pixel. On islands of three, five and six summits,
  at five points of a passage, the tests read each badge's figure by its shape, along with its color
  and whether it's hollow. They know the figures of DejaVu Sans and of Liberation Sans, so another
  system font may need its own in site/src/testing/figures.tests.

**The glimpse, the score and the reveal all use one true spot.** The first look saves that spot with
the voyage, so it holds even if a reload brings a newer page that would choose another.
- Proved: the first look fixes the spot, nothing that a voyage does afterward moves it, and the guess
  is scored against it.
- Only tested: saving and loading it, and that the page shows the glimpse and the reveal from it.
  That last is checked after every event of every page test.

**Sailing one voyage never loses another.**
- Proved: keeping or forgetting a voyage leaves every other one in the tab as it was.
- Only tested: that the page keeps each move, and takes a voyage up again by its link, by Back or
  from the first screen.

**Going Back never takes back a look or a guess.** A page that the browser wakes from its cache shows
what a later page in the tab has saved, as a reload would. If that page left the voyage, it's back at
the first screen. This rests on the tab's storage, and the page says so if a move couldn't be saved.
- Only tested: that a page catches up between any two of a voyage's first seven moments, and doesn't
  save over a later guess. A test's Back always loads the page afresh, so the tests change the save
  under an open page, and have it read that again. That a real Back has it do so was checked by hand.

**A press that began before its button was on the screen never takes a look, drops anchor or leaves a
reveal.** That holds however slow the page is, and for Enter on the chart too. A button isn't on the
screen while a dialog is open over it. It counts as shown two frames after it's first drawn.
- Only tested: each such button, by touch, mouse and keys, with presses dated before its first frame.
  Also a double tap on "Next island" with the processor slowed.

**After the browser resets its graphics, the chart and the view come back by themselves.**
- Only tested: at each stage, every canvas is as it was after Chromium's graphics process is crashed.

**The boat sails from the guess to the true spot.**
- Proved: its course starts at one, ends at the other, takes the shorter way round, and stays 2.6 to
  3.4 km from the middle. Every offshore point of the grid is under water.
- Only tested: that "offshore" begins 2.1 km out, that the page plays that course, and that the
  skyline follows the boat.

**Whatever a clue says is true of the two views.** A guess within 150 m only gets praise. Otherwise
the clue is the first of these that applies: the island's size, two summits' order, a hidden summit,
a gap between summits, how tall a summit looks, and where one stands across the view. The last two
name a summit that shows in both views. For height, it's the one whose height over its distance
changes by the greatest ratio, if that's 1.1 or more. For place, it's the one that has moved by the
greatest angle, if that's 2° or more. A tie goes to the lower number. Failing all those, the summits
"stand much the same". That allows for two that are nearly in line to trade places.

A gap clue only speaks of the line through its summits, and rules it in red, where that leads the right
way: "farther apart" with the true spot farther from the line than the guess, or "closer together" with
it nearer. Otherwise, as in a tie, it says that the sailor was nearer to the pair or farther from it,
which means the point midway between them.
- Proved: the clue is of the first kind that applies, by the limits in site/src/rules/clue_spec.stet. What
  it says of a summit's order, hiding, gap, height or place is true of the two views as the game works
  them out. "Closer in" and "farther out" are true of the two spots. The summit that's picked for its
  place has moved at least as far as any that shows in both views. "Much the same" is only said when no
  other clue applies, so never if such a summit has moved 2°. Of a gap clue's two endings, the one
  about the line is picked just when it leads the right way, by over a billionth of a meter.
- Only tested: each clue's words, ties, and which summits the other clues name when several would do.
  So are the remarks that go with a clue: that the guess had the right side, that the island looks
  larger or smaller, and that the sailor was nearer to a summit or a pair, or farther from it. For a
  pair, that follows from no two summits standing 90° apart. The tests are examples, and a separate,
  plain model for about 7,000 pairs of spots.

**Water is left clear just where the view would bear out every note.** So true notes never hatch the
true spot. Places that differ by under a billionth of a degree or a meter count as equal.
- Proved: a note is true from a spot just when its rule under Notes says so, and it puts the summits
  at the same places in the view as the clues do. A boat fits your notes just when all are true there.
  If it doesn't, the note that's picked out is the first that's false. Notes leave "little or no water"
  just when no spot at a whole degree and a whole 100 m fits them all.
- Only tested: the hatching and the lines. The hatching is drawn from each note's exact shape, apart
  from the rule, and the tests compare both with a plain model of the view. Pixels within about 35 m
  of an edge are left out of that, though the edges in five examples are checked to a degree. Also
  which message the page shows, the words of the messages and verdicts, the logbook's count, and that
  the red line is the clue's.

**Until you anchor, notes give nothing away.** The rules that take a note and fit it to the boat are
never handed the true spot. A note is saved with its two summits' places, so that the logbook can judge
it without raising its island again.
- Only tested: that the page's words and the chart's water are the same for two different true spots.

**Anchoring fixes an island's notes, and they never change a score.**
- Proved: an island has at most four notes, in the order made, and no two about the same two summits.
  A new one is refused only if there are four about other pairs. A voyage takes notes only between an
  island's first look and its anchor, and doing so changes nothing else in it. The anchor keeps them
  as they were, nothing changes them afterward, and the next island has none. The total depends only
  on the guesses, the true spots and the looks.
- Only tested: saving and loading them, older saves, the practice island's notes, and that making one
  leaves the boat and the glimpse alone.

**The scoring is fair.** A miss is measured to the nearest 10 m.
- Proved: an island allows two looks, and one guess after at least one of them. Nothing that a
  voyage does changes an earlier guess. A miss of up to 150 m gets 100 points, each 25 m or part of
  it beyond that costs one, a second look costs 15, and no island scores under 0. The total is their
  sum. Neither a smaller miss nor fewer looks ever scores less.
- Only tested: the figures that the page shows, each glimpse's length, links and reloads, and that
  placing the boat gives nothing away.

## Stet's parts

The page uses Stet's look, icons, dialog, toasts, tooltips, shortcuts and extra/data_table. It leaves
out extra/zoomable, since a drag on the chart has to steer the boat, and the whole ring of water has
to stay in sight. Notes use plain buttons, and not widgets/menus, whose boxes could cover the ring or a
glimpse. A refused note isn't a toast, for the same reason. The question about leaving is an
`AlertDialog`, since `dialog.confirm` doesn't tell when its button was pressed.
