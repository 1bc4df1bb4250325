# Where Was This Sketched

A volcanic island has just risen. You have its contour chart, and a few seconds to see its skyline
from sea level. Put your boat where that view was seen, and then watch it sail to the true spot as
the summits change order and hide behind each other.

It's a web page written in Stet, and drawn on 2D canvases. Stet's pages are experimental, and this
one has only been tried in Chromium.

    stet run --watch                 # serves the page, and needs Node 22.15 or later
    stet prove --thorough            # proves the claims
    stet test --thorough --scripts   # runs the tests, and needs Chromium
    stet release                     # writes the site to site/dist

## How to play

1. **Practice.** Drag the boat round the first island, and the view follows it.
2. **Take a look.** A voyage has five islands. The fog lifts for 10 seconds on the first, and for 6
   on the last. A second look costs 15 points.
3. **Place your boat** in the ring of darker water, by pointer or arrow keys, and drop anchor. A
   guess within 150 m gets 100 points, and every 25 m beyond that costs one.
4. **Watch the reveal.** It names a clue that you missed. You can scrub through the passage, or
   steer anywhere to compare the view with the sketch's red outline.

Today's voyage is the same for everyone on that date, and a voyage's address leads a friend to the
same islands. A reload keeps your score and the looks that you've used, but not a boat that hasn't
anchored. Closing the tab forgets them. A glimpse pauses while the tab is hidden.

On a narrow screen, the chart shrinks in a reveal to make room for the result and the whole clue. At
390 by 800, those are in sight with the view, the chart and the buttons. While any of a reveal's words
are under the buttons or below them, a "More to read" button shows, and scrolls to them.

The view always faces the middle of the island, spans 110°, and stretches heights by about a third.
The light is always from the left, so it doesn't give the bearing away.

## The rules that it keeps

The rules are in site/src/rules, the canvas code is in site/src/drawing, and the state and the views
are in site/src. The proofs are about calls that return, and none covers what's drawn.

**The chart and every skyline come from one grid of heights.** The shapes that raise an island are
thrown away once the grid is filled, so there's nothing else to draw from.
- Proved: a summit's height is the grid's height at that place.
- Only tested: the rings and their labels lie at the grid's heights, and the painted skyline matches
  a separate, plain model of the view to within four pixels.

**A viewpoint is rejected if a distant sampled one looks nearly identical.** The game samples 216
spots, at every fifth degree and three distances. "Distant" is 1 km or more. "Nearly identical" is
when two silhouettes, laid over each other, share at least 85% of the area that either covers.
- Proved: no puzzle has such a twin, and an island is refused only if every viewpoint that's offered
  has one. The percentage follows that formula.
- Only tested: tracing the skylines, measuring the distances, and that the samples cover the open
  water. If an island is refused, another is raised, and it isn't proved that this ends.

**If an island steams, summit 1 can be seen in its sketch.** A cooled island may hide it. In practice
or a reveal, the plume rises from behind any ground that hides summit 1.
- Proved: on a leg that steams, summit 1 isn't hidden from the true spot, as the caption judges that.
- Only tested: that judgment, where the plume is drawn, and that a sample of shared links still lead
  to the same islands and spots.

**Each summit keeps its number throughout the reveal.**
- Proved: summits are numbered from the highest down, and from every spot, the list of sightings
  has every summit with that same number.
- Only tested: finding the summits, which ones are hidden, and where their badges are drawn. The
  tests know a badge by its color. Words and figures on a canvas were only checked by eye.

**The boat sails from the guess to the true spot.**
- Proved: its course starts at one, ends at the other, takes the shorter way round, and stays 2.6 to
  3.4 km from the middle. Every offshore node of the grid is under water.
- Only tested: that "offshore" begins 2.1 km out, that the page plays that course, and that the
  skyline follows the boat.

**Whatever a clue says is true of the two views.** The clue is the first of these that applies: the
island's size, two summits' order, a hidden summit, a gap between summits, and how tall a summit
looks, which is its height over its distance. The last names the summit, of those that show in both
views, whose look changes by the greatest ratio, if that's 1.1 or more. A tie goes to the lower
number. Failing all those, the summits "stand much the same". That allows for two that are nearly in
line to trade places, and for all of them to shift across the view together.
- Only tested: by examples, and against a separate, plain model for 4,800 pairs of spots.

**The scoring is fair.**
- Proved: an island allows two looks, and one guess after at least one of them. Looking, guessing
  and sailing on never change an earlier guess. An island scores from 0 to 100, and neither a
  smaller miss nor fewer looks ever scores less.
- Only tested: the exact points and totals, the glimpse's length, links and reloads, and that
  placing the boat gives nothing away.

## Stet's parts

The page uses Stet's look, icons, dialog, toasts, tooltips, shortcuts and extra/data_table. It leaves
out extra/zoomable, since a drag on the chart has to steer the boat, and the whole ring of water has
to stay in sight.
