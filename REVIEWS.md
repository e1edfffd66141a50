# Reviews

## 2027-01-08, of d9efc76

I drove the built page in Chromium, at 1440 by 880 and as a phone held both ways. I tried presses twice over, drags that end outside the picture, two mouse buttons at once, the sliders' keys at dusk, one photo after another while a tip ran, and the whole lake fired in one pause. Four random sessions gave about 2,800 results with no panic, and the score always matched the margin. Of their 441 taken tips, 304 came in by the promised margin, 135 were called off with a reason, and two were still running. I found no wrong result or score. I tried no real phone and no other browser.

Times are race time from the page's opening. The picture is 960 pixels wide unless a case says otherwise.

### Bugs, worst first

Both are small.

1. **After the sun has been pushed to and fro, a cross can take over ten seconds to crack.**
   - Input: turn Tips off and set the ice to 10 cm. From 0 s, drag the sun from 40 pixels across to 920 and back every 0.8 s, moving every 20 ms. At 10 s, hold it still at 560 (12:40 p.m.), and touch nothing else.
   - Right answer: each cross has cracked by 20 s. README.md says, "While the sun, the ice and the listener stay put, each cross cracks within ten seconds."
   - What it did: the cross at (666 m, 416 m) stood for 12.05 s. Run on the rules alone, the same moves leave 31 crosses, of which six wait over 10 s. It happens on 20 cm too, where the longest wait that I found was 13.2 s.

2. **The strips go blank for good if the browser resets its graphics.**
   - Input: run Chromium with a GPU canvas (`--use-angle=swiftshader --enable-unsafe-swiftshader --ignore-gpu-blocklist --enable-gpu-rasterization`). Pause at 15 s, and send the DevTools command `Browser.crashGpuProcess`, which stands in for a driver's reset. Wait 10 s, and choose Live.
   - Right answer: the pictures come back, as the rest of the page does. SPEC.md gives each close result a strip.
   - What it did: the lake and all five strips were empty boxes for the rest of the pause. Live brought back the lake, but those strips stayed empty under their headlines. New results got strips.

### For the owner to decide

- **Should a cross that's in plain sight always take a press on its middle?** The ticket lets the listener and the mark keep their presses, but both take presses on bare ice beside them.
  - With Tips off, press the picture at (211, 470) at 3 s, and pause at 5 s. The cross at (242, 363) stands clear of the hat. A press on its middle does nothing, while one 10 pixels to its right fires it.
  - At 390 by 800, leave the lake alone until 218 s, and tap the cross at (157 m, 286 m), just outside the tip's ring. That takes the tip and sends the listener off, and nothing cracks.
- **Should a double click on a cross move the listener?** With Tips off, press the cross at (242 m, 198 m) at 4.1 s, and again 0.15 s later. The first press fires it, and the second sends the listener there, which changes the races under way.
- **Should scrolling a phone from the sun's slider cost a tip?** At 390 by 800, take the tip at 14 s, and swipe up from the right of that slider. The page scrolls, but the sun also jumps from 9:55 a.m. to 2:31 p.m., and the tip is called off.
- **Should shots have a limit?** README.md says that they have none. Sweep the sun for 20 s, pause, and fire every cross while moving the sun along. On Live the ice is nearly black, and 280 results come in 1.5 s, so nobody can see what reached the listener. Sound peaks at 0.96 of full scale, against 0.33 for a lake that's left alone.
- **May an old scoop repeat the headline just above it?** No two results in a row shared a headline. But in three of the four random sessions, the scoop under the latest six had the same one as the sixth, as with Nos. 29 and 1, "Local boom stuns red-hot ping!"

## 2027-01-08, second review, of 30403a5

I looked where the first review didn't, again in the built page in Chromium. I tried reading while the race goes on, windows from 280 to 2560 pixels wide, zoom, larger type, Back with and without a reload, a frozen tab, a slow processor, and the photos of a listener who's on the move. An hour of race time, left alone with Sound on, gave 678 results with no error, and the script's memory leveled off at 3.6 MB. On the rules alone, I tried tips from seven places on the ice, and 180 single pushes of the sun, after which no cross waited over 6 s. I found no wrong result or score. I tried no real phone and no other browser, and didn't repeat the first review's two bugs, since the code hasn't changed.

Times are race time from the page's opening.

### Bugs, worst first

1. **On a laptop, new results scroll the page away from someone who's reading the column.**
   - Input: open the page at 1366 by 650. At 20 s, turn the mouse wheel 660 pixels down, so that "High notes are favorites again…" is at the top of the window. Touch nothing else.
   - Right answer: the column stays where the reader put it. It's the page's instructions, and nothing in it has changed.
   - What it did: at result No. 7 (57 s), the page jumped down 218 pixels by itself. By No. 9 (63 s), it had gone 450 pixels to its very foot, and over half of the column was above the window. It then jogged up and down by 30 pixels as more results came. I scrolled back three times, and twice it was at the foot again within 13 s. It jumps at 1280 by 720 too. At 1440 by 880 and 1920 by 950 it only jogs, and at 390 by 800 the column holds still.

2. **At 400% zoom, the title is printed over the paper's name.** This one is only a matter of looks.
   - Input: a window of 320 by 160, which is 1280 by 640 at that zoom.
   - Right answer: the masthead's words don't overlap.
   - What it did: "Photo Finish on Ice" covered "Thaw" and the start of "Sunrise Edition". It still overlaps at 384 by 186, and is clear at 427 by 200.

### For the owner to decide

- **May a cross go out without cracking on a lake that's left alone?** The column says that it marks ice that's "about to give", and README.md names only a pushed sun as an exception. With Tips off, the cross at (528 m, 445 m) shows from 80.5 s to 86.5 s, and then goes as the beam drifts on, so a reader who stood by it gets no race. On the rules alone, a cross went out 23 times in the first ten minutes, against 418 cracks.
- **Is a wait of over 20 s for a tip fine on ordinary ice too?** The ticket allows it on thick ice, and README.md speaks only of ten minutes. Left alone on 20 cm, there's no tip from 813 s to 841 s. On the rules alone, two hours had eight waits over 20 s, and that was the longest.
- **Should the sun be let go when the mouse's button is no longer down?** A context menu can swallow the release, as after a Ctrl-click on a Mac. I had no menu here, so I sent a press on the sky with Ctrl, and then moves with no button down. The sun followed the bare pointer. It stayed held, with no tips, even after a click on Live, until I clicked the picture again.
- **Should scrolling a phone from the ice's slider change the ice?** This is the first review's question about the sun's slider, and the answer should cover both. At 390 by 800, a swipe up from the right of it scrolled the page, and took the ice from 20 cm to 34.
- **Is the page quick enough for a slow phone?** At 390 by 800, with three screen pixels to each and no GPU, it drew 60 frames a second. With DevTools slowing the processor four times it drew 15, and at six times about 8. That's a rough stand-in, so it's worth trying a real one.
