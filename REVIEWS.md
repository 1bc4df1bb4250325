# Reviews

## 2027-01-08, at 9667c4b

I read the code and its claims, and played the built site in desktop Chromium, at sizes from 320 by 568
to 1920 by 1080, by mouse, keys and emulated touch. No real phone was tried. I tried a whole voyage and
its logbook, a shared link from a subfolder, odd voyage numbers, reloads, a real Back from the browser's
cache, leaving a voyage, full storage, replaced and refused notes, double presses, a slow processor and
a graphics reset. I also raised 3,825 islands (voyages 0 to 399, and 365 numbered like 2027's dates),
and listed what each sketch hides. I saw no wrong score, clue or verdict, no lost save and no panic.

### Bugs

**1. On a slow phone, a double tap on "Next island" uses up the next island's free look.**
- Input: emulate touch at 844 by 390, 412 by 915 or 820 by 1180, and slow the processor four times
  (`Emulation.setCPUThrottlingRate`). In the reveal of voyage 42's second island, tap the middle of
  "Next island" twice, 200 ms apart. Send the second tap on time, without waiting for the page.
- Right: the third island waits in the fog, as it does at full speed. The page says "Study the chart
  for as long as you like", and the second tap was made before "Take a look" was on the screen.
- Seen: the second tap presses "Take a look", in 9 tries of 9. The glimpse runs before the player has
  seen the chart, the look is saved, and another costs 15 points. It didn't happen with a mouse, or at
  390 by 800 or 390 by 844, where the second tap misses the button.

**2. After the browser resets its graphics, the chart stays blank.**
- Input: start Chromium with accelerated canvases (`--use-angle=swiftshader --enable-unsafe-swiftshader
  --ignore-gpu-blocklist --enable-gpu-rasterization`), and sail voyage 42. Before the first look, reset
  the graphics (`Browser.crashGpuProcess`), which stands in for a driver's reset or a phone's reclaiming
  its memory. Wait until the browser has restored the canvases, take a look, and place the boat.
- Right: the chart comes back, as the view does. An island can't be played without it.
- Seen: the glimpse runs, and the boat is drawn on bare paper, with no contours, summits or ring of
  water. It was still blank after the fog had closed. Making a note or reloading brings it back, but
  nothing says so.

### For the owner to decide

README.md names each of these gaps. I tried them, and they can cost a player points.

- **A second look often brings no steam, and still costs 15.** That's README.md's open question, and
  307 of the 2,295 cooled islands that I raised. Voyage 16's third is one. The ticket made no exception.
- **Rarely, there's no steam though summit 1 is in plain view.** On the fifth island of voyage 20270216,
  which is the daily voyage for February 16, summit 1 is the tallest peak in the sketch. Its own hill
  covers its very top by 13 m, so the second look has no steam. Help then tells the player that nearer
  ground hides summit 1's top, while the reveal lists it as seen: "2, 6, 1, 5 (3, 4 are hidden)".
- **"Steam marks summit 1" can seem to mark another peak.** On voyage 20270204's third island, the
  sketch shows one cone, which is summit 2, and the paid plume rises from just beside its top. On voyage
  106's fifth, it rises from summit 4's flank. Summit 1 clears the hill in front by under 10 m on 21 of
  the 1,988 islands that would stir. Voyage 59's second island does the same on its free look.
- **A spot that isn't sampled can look like the sketch.** On voyage 72's fourth island, a guess at 295°,
  2.8 km out, gets 0 points, and the reveal says that its view matches 89%.
