# Reviews

## 2027-01-08, at 9667c4b

I read the code and its claims, and played the built site in desktop Chromium, at sizes from 320 by 568
to 1920 by 1080, by mouse, keys and emulated touch. No real phone was tried. I tried a whole voyage and
its logbook, a shared link from a subfolder, odd voyage numbers, reloads, a real Back from the browser's
cache, leaving a voyage, full storage, replaced and refused notes, double presses, a slow processor and
a graphics reset. I also raised 3,825 islands (voyages 0 to 399, and 365 numbered like 2027's dates),
and listed what each sketch hides. I saw no wrong score, clue or verdict, no lost save and no panic.

### Bugs

**1. On a slow phone, a double tap on "Next island" uses up the next island's free look.**
- Input: emulate touch at 844 by 390, 412 by 915 or 820 by 1180, and slow the processor four times
  (`Emulation.setCPUThrottlingRate`). In the reveal of voyage 42's second island, tap the middle of
  "Next island" twice, 200 ms apart. Send the second tap on time, without waiting for the page.
- Right: the third island waits in the fog, as it does at full speed. The page says "Study the chart
  for as long as you like", and the second tap was made before "Take a look" was on the screen.
- Seen: the second tap presses "Take a look", in 9 tries of 9. The glimpse runs before the player has
  seen the chart, the look is saved, and another costs 15 points. It didn't happen with a mouse, or at
  390 by 800 or 390 by 844, where the second tap misses the button.

**2. After the browser resets its graphics, the chart stays blank.**
- Input: start Chromium with accelerated canvases (`--use-angle=swiftshader --enable-unsafe-swiftshader
  --ignore-gpu-blocklist --enable-gpu-rasterization`), and sail voyage 42. Before the first look, reset
  the graphics (`Browser.crashGpuProcess`), which stands in for a driver's reset or a phone's reclaiming
  its memory. Wait until the browser has restored the canvases, take a look, and place the boat.
- Right: the chart comes back, as the view does. An island can't be played without it.
- Seen: the glimpse runs, and the boat is drawn on bare paper, with no contours, summits or ring of
  water. It was still blank after the fog had closed. Making a note or reloading brings it back, but
  nothing says so.

### For the owner to decide

README.md names each of these gaps. I tried them, and they can cost a player points.

- **A second look often brings no steam, and still costs 15.** That's README.md's open question, and
  307 of the 2,295 cooled islands that I raised. Voyage 16's third is one. The ticket made no exception.
- **Rarely, there's no steam though summit 1 is in plain view.** On the fifth island of voyage 20270216,
  which is the daily voyage for February 16, summit 1 is the tallest peak in the sketch. Its own hill
  covers its very top by 13 m, so the second look has no steam. Help then tells the player that nearer
  ground hides summit 1's top, while the reveal lists it as seen: "2, 6, 1, 5 (3, 4 are hidden)".
- **"Steam marks summit 1" can seem to mark another peak.** On voyage 20270204's third island, the
  sketch shows one cone, which is summit 2, and the paid plume rises from just beside its top. On voyage
  106's fifth, it rises from summit 4's flank. Summit 1 clears the hill in front by under 10 m on 21 of
  the 1,988 islands that would stir. Voyage 59's second island does the same on its free look.
- **A spot that isn't sampled can look like the sketch.** On voyage 72's fourth island, a guess at 295°,
  2.8 km out, gets 0 points, and the reveal says that its view matches 89%.

## 2027-01-08, a second review, at bb0829d

The code hasn't changed, so the two bugs above stand. I looked elsewhere, in the built site in desktop
Chromium, with no real phone. I tried short sideways screens, dark mode, forced colors, reduced motion,
other locales, time zones and keyboard layouts, keys under a dialog, a drag off the chart, blocked
storage, broken saves, a refused clipboard, a slow load, odd folder names and links, and 150 seconds
left idle. I played voyages 1000 to 1007 in one tab, with random notes, looks and reloads, and every
score and verdict matched a separate model. I also raised 5,000 islands (voyages 1000 to 1999), and
checked the size and gap clues for ten near misses on each. I saw no lost save and no panic.

### Bugs

**1. The gap clue's advice can point away from the true spot.**
- Input: on voyage 1288's first island, take a look, and anchor at 227°, 3.4 km out. The true spot is at
  220°, 3.0 km out.
- Right: a clue that's true of the two views, as README.md says, and that leads toward the true spot.
  The gap is wider in the sketch because the sailor was closer in.
- Seen: "Summits 2 and 3 are farther apart in the sketch than from your guess. A gap closes as you near
  the line through them." That line is ruled in red, so the lesson is to move away from it. But the boat
  then sails straight toward it, from 2,610 m off to 2,060 m, and the gap opens all the way, from 26.2°
  to 27.3°. The first sentence is true, and the second is false of this passage. Of the 22,781 gap clues
  in my near misses, 1,428 had the true spot over 100 m the wrong way, nearer to the line or farther.

**2. On a short sideways phone, "More to read" skips the clue if the island has a note.**
- Input: emulate touch at 780 by 280, which stands in for a sideways phone with its browser's bars showing.
  On voyage 42's first island, take a look, note "2 left of 1", and anchor at 100°, 3.0 km out. The clue
  is below the screen. Tap "More to read".
- Right: the clue comes into sight, as it does without the note. It's the first of the unread words.
- Seen: the page scrolls to its end, and the result and the clue are behind the view and its caption.
  The button goes, as if all had been read, though no line of the clue was ever readable. Scrolling back
  by hand is the only way to it. With four notes, on voyage 7's fifth island, the clue is also skipped
  at 844 by 290, and half of it at 740 by 304. It's in sight at 844 by 340, 844 by 390 and 667 by 375.

### For the owner to decide

- **An interrupted glimpse is spent, and another costs 15.** A reload in its first second leaves only
  "Look again". So does opening Help during a glimpse, which runs out behind the dialog. README.md says
  that a reload keeps the looks used, and promises a pause only for a hidden tab.
- **The keys for notes depend on the keyboard.** With emulated keys, `2` `L` `1` makes no note on a
  Russian layout, or if L is typed with Shift, as Help's capital might suggest. A French layout needs
  Shift for the numbers. Nothing says that a key was ignored, and the glimpse runs on.

## 2027-01-08, what became of these

All four bugs above are fixed, and so is the missing steam where summit 1 is in plain view. The other
points for the owner stay as they are, and README.md gives them as limits.
