# Photo Finish on Ice

Sunrise cracks a frozen lake, and this page covers that as a newspaper covers a sport. High notes travel faster than low ones in ice, so each crack sends a quick, fine **ping** and a slow, fat **boom** through the dots of a halftone photograph. You push the sun, change the ice and move a listener about, so that a nearby boom may just beat a distant ping. Each close result gets a strip and a headline in the margin.

## Run it

The page is written in Stet, and needs Node 22.15. Its tests also need Python 3.10 and Chromium.

    stet run --watch                  # serves the page at http://127.0.0.1:8080
    stet prove --thorough             # proves the claims
    stet test --thorough --scripts    # runs the tests

To get a first photo finish, open the page and touch nothing. If it opens paused, choose Live. After three seconds, the margin has a strip with these words:

    EARLY BIRD! BOOM’S LONG PLOD PAYS OFF
    Boom by 0.070 s  No. 1, 9:09 a.m.
    Boom ran 324 m from Three Pines in 4.208 s.
    Ping ran 197 m from the Home Straight in 0.778 s.

Choose "See photo" to see that boom touch the listener's skate. Then reload the page, and choose "Take the tip" as soon as it's offered. The listener skates to the far shore, and by ten seconds you have a scoop, "Boom by 0.168 s".

## The rules

The race, its results and its tips are proved, so long as nothing panics. What the picture and the words look like is only tested, and so is most of what the controls do. Each subject below says just what's proved, and **any other rule is at most tested.** Times are race time unless they're called real.

### The race

The race runs in whole millimeters and milliseconds, whatever the frame rate. Every visit opens two seconds into the same morning, and nothing is saved. Left alone, the lake races day after day, and it can be slowed or paused. No race is run in a hidden tab, and the page opens paused for someone who has asked for less motion.

The point of the listener's skate is the finish line. They skate quickly to their goal and never jump, so no wave can be skipped. During a pause they wait, and a hoop shows their goal. Thick ice is a faster track, and thin ice cracks more often.

**A ping always beats the boom from its own crack, by more the farther they travel.** The second half has to hold only within one race, for a listener who stands still.

- It's proved that every boom is timed in a later millisecond than its own ping, however the listener skates and the ice changes, and that no result says otherwise. The ping's lead in distance grows in every millisecond.
- It's proved that if a still listener had stood a meter or more farther from the crack, the ping would have won by more time, however the ice changed.
- The pace is only tested. A test also holds the first 832 arrivals, which take ten minutes, to their recorded cracks, starting places and times, and another holds the score.

### Results

A ping and a boom that arrive within 0.2 s make a **photo finish**, even if the loser's crack fired after the winner arrived. The same millisecond is a dead heat, and in a bunch each such pair gets a strip. "See photo" holds the race, and shows a result's two waves alone.

**Every result matches what visibly reached the listener.**

- It's proved that a wave is reported once, exactly when its front first reaches the listener, with its true crack, places and times. No crack is cleared away before both of its waves have arrived.
- It's proved that every arrival since the page opened is judged, and nothing else is. Each photo finish counts once in the score, for the earlier wave or as a tie. The margin's list has the latest six, newest first, and the latest scoop, each once.
- It's proved that each result in that list has a photo from the millisecond that the winner arrived. In it the winner has reached the listener, and the other wave hasn't, unless it's a dead heat.
- It's only tested that a photo has the ice as it was then, and that the strips, figures, times of day and photos agree with their results.

### Headlines

An **upset** is a photo finish that the boom wins, where the ping's run is at least one and a half times the boom's, in the printed meters. The headline "Upset! Boom waddles home ahead of ping" begins "Shock!" if its result isn't one.

**No headline says anything that its own figures deny.** It speaks of distance only if the two runs differ by that same ratio. Then the longer may be called long from 300 m, and the shorter short up to 150 m. "Weary", "epic", "from the clouds", "runs out of lake" and "home ice" count as talk of distance. No headline appears twice running, though an old scoop may repeat the one above it.

All of this is only tested, as is any talk of a chase or of who left first. The tests go by a list of what each phrase claims, so add any new phrase to sportswriting.tests.

### The picture

**The whole scene is black dots changing size on a fixed screen.** They're round until they're large enough to touch, and keep their light paper in a browser's dark and high-contrast themes. Every picture comes back as it was when the browser has reset its graphics.

Each ring is drawn at its wave's front, to within a dot, and each arrival's own crest shows at the skate. So bursts and the tip's mark aren't drawn in a small clearing there. Crests may merge on a crowded lake, so long as the listener calls each arrival and "See photo" shows the winner's crest. In that photo the names move aside for the listener, and a crack's pin is left out if it would cover the finish. Each centimeter of ice adds to its edge along the near shore, which covers no dot on the course.

**A wave that can still count is never pale, and a finished one that comes at the listener again always is.** A finished wave never counts again. It keeps its full strength for at least 0.1 s, and is pale by 0.5 s, or at once if it's outrun. Pale is at most half as strong as the faintest unfinished wave of its kind. No wave regains strength, but "See photo" has both rivals in full.

- The compiler checks that only printer.stet uses a canvas, and it's proved that printing changes only a pixel's opacity, and never its color.
- It's proved that the strength that's worked out for each wave keeps the rule in bold, however the listener skates. A pale one that comes again also keeps at least a fifth of a new wave's strength.
- The fade's timing, and all that's drawn, are only tested.

### The sun and its cracks

The sun sets and rises, and its warmth lies in a bright beam. Cracks fire all along the beam, even if it's pushed to and fro, and never ashore. Each has a burst and leaves a scar. The sun's own cracks fire at least 0.4 s apart.

A **cross** shows ice that's about to crack. While the sun, the ice and the listener stay put, each cross cracks within ten seconds, unless it's waiting behind a volley. A cross may go out as the beam drifts on. A pushed sun can fire a crack that had no cross, or leave a cross's ice to wait for more sun.

- It's proved that any crack fires only where the sun's warmth is above zero, and at least 32 m from the listener. There's no warmth without daylight.
- It's proved that the sun's next crack is the most strained place that's ready, and that there's none only if no place is ready.
- The rest is only tested, including that the right ice gets a cross. The ten seconds are tested only where the sun hasn't been pushed to and fro.

### The reader's pistol

A **shot** cracks the ice under a cross at once, even during a pause, but not while a photo is open. Shots have no limit. A shot's crack is an ordinary one, except that it neither waits 0.4 s after another nor makes the next one wait.

- It's proved that a shot at a cross adds exactly one crack, at that place and in that millisecond. That ice loses its strain and its cross. The other ice, the other cracks, the sun, the listener and that wait stay as they were. A shot at ice that has no cross changes nothing.
- It's proved, assuming Stet's experimental model of a page, that a shot is refused while a photo is open.

### Presses and keys

While a photo is open, a press on the picture only closes it. Otherwise it goes to the first of these that fits:

1. It goes to the listener, or else the tip's mark, where that's drawn. This takes in the white rim, give or take a dot, but not the listener's calls, their goal's hoop or the clearing in the mark.
2. It goes to the nearest cross within 8 screen pixels whose middle neither of those covers.
3. It goes to the listener, or else the mark, for a near miss. The mark's reach is at least 44 by 44 pixels, in a picture as small as 300 wide.
4. It goes to the nearest cross within 16 screen pixels, even from the sky.
5. It fetches the sun in the sky, or calls the listener on the ice.

The sun and the listener can be dragged. A press on a cross fires it once and sends the listener nowhere, even if it wobbles, and a drag fires nothing. **For 0.5 s of real time after a press fires a cross, another within 16 screen pixels of that press moves neither the listener nor the sun.** It can still fire another cross.

When the picture is selected, the arrow keys send the listener 15 m, or 1 m with Shift, and close an open photo. Enter fires the cross that's nearest the listener on the ice, even a hidden one, and only once however long it's held. It leaves an open photo open.

- It's proved, assuming that model of a page, that a press or a key fires once at most, and a key's repeat never does. A press that has picked a cross fires that one, and doesn't send the listener. A press sends the listener, takes a tip, or pushes or holds the sun only once it's been found not to be the rest of a double click.
- It's proved that the cross that's chosen for Enter is the nearest, and that there's none only if the lake has none.
- The rest is only tested, including what a press lands on and which presses make a double click.

### Sliders

One slider sets the ice. The other pushes the sun, which waits while that slider or the space bar is held.

**Scrolling never changes the race.** A finger or a pen on a slider does nothing until it drags sideways, lifts as a tap, or has rested for 0.3 s of real time. A drag is sideways once it has gone over 15 pixels across, and farther across than up or down. A finger that creeps up or down isn't resting. The mouse and the keys act at once.

All of this is only tested.

### Tips

A **tip** is a spot, and the upset that the listener will get within 10 s by being sent there now. The spot has a **mark** on the ice, at least 110 m east or west of the listener. The reader takes the tip by its mark or its button, and its result is then a **scoop**. Tips are found as the race runs, so no new one comes during a pause, or until the listener has stood still for a moment. An offer stays for as long as it works.

Sending the listener elsewhere, pushing or holding the sun, changing the ice, firing a cross or turning Tips off withdraws an offer, even one that would still have worked. It also calls off a taken tip, and the tip's line says why. Nothing else does, so a tip survives the pace, Sound, "See photo", Enter with no cross, and a press on its mark or on a listener who isn't moved.

The line gives news of a scoop or a call-off until the next offer, which waits at least 4 s, or until the switch is worked. The score shows scoops once there is one, and an earlier scoop keeps its label while it's among the latest six.

- It's proved that **a tip that's taken at any moment on offer, and isn't called off, comes true to the millisecond,** as an upset at its spot. Its ping is due within 10 s of any moment on offer.
- It's proved that one tip at most is offered or running, and none while the sun is held or Tips is off. An untouched offer stays for at least 2 s, and each of the changes above drops a tip at once.
- It's proved that **tips never fix a race.** Taking one does to the lake just what sending the listener by hand does. The switch does nothing to the lake, and each millisecond runs as it would with no tipster.
- It's proved that **the scoops counted are exactly the taken tips that came in,** each in the millisecond that it fell due. That tip's own result becomes the latest scoop, and no other is newly labeled, even in a bunch.
- The line, the controls and the mark are only tested, and so is that tips come at all and stay while they work. Left alone, the first comes within 3 s, and for ten minutes there's one at least half the time, with no wait over 20 s. They come again after the reader's moves. A wait may pass 20 s at other times, on any ice.

### Sound

**With Sound on, each arrival is played once.** A note that's already sounding dies away when Sound is turned off.

- It's proved, assuming that model of a page, that each arrival that's passed on to be played goes to the loudspeaker once.
- It's only tested that every arrival is passed on. A script finds the first nine in Chromium's output, but nobody has listened to it.

### Layout

The whole photograph shows without scrolling in a wide window. In a short one the masthead is one line, and if that's also over 960 pixels wide and under about 470 tall, the photograph may shrink to fit. The tip's line is at the head of the margin in a wide window, under the photograph in a narrow one, and beside it on a phone that's on its side.

**Results never scroll the column away, and every strip can be reached.** Beside the photograph, the margin never gets shorter, so there may be a little bare paper under its last strip. Under the photograph, the page holds a strip still only while none of the column shows. If the margin's heading shows as well, a new strip pushes the column down without any scrolling.

All of this is only tested.

## Known limits

- Stet's pages are experimental, and this one has been tried only in Chromium.
- The masthead overlaps at 400% zoom in a small window.
- If the mouse's release is lost, the sun is held until the picture is clicked.
- A slow phone draws fewer frames.
- Firing the whole lake in one pause gives nearly black ice for some seconds, at about 15 frames a second. The calls and the photos are still right, but strips replace each other before they've faded in.

## The code

The code is in site/src, and uses the words that are defined above. A "press" is always the reader's, and the "starter" is what fires the sun's cracks.

| Where | What's there |
|-|-|
| rules/ | This is the race, with no vars or views. Start at coverage.stet, which joins the lake to its results and its tips. scout.stet guesses at a tip, rehearsal.stet decides for how long it's true, and tipster.stet spreads that work over many frames. |
| rules/proofs/ | These files are only for the proofs, and the page never runs them. The claims themselves stay beside the code. |
| picture/ | This turns the race into the tones of dots, with no vars or views. photo.stet composes the photograph, and aim.stet says what a press lands on. |
| app.stet, meeting.stet | The first lays out the page, and the second has the race's state and runs its clock. |
| photograph.stet, printer.stet | The first keeps the live picture up to date, and the second prints dots on a canvas. |
| pointers.stet, double_click.stet, keys.stet | These deal with the reader's presses and keys on the picture. |
| controls.stet, slider.stet, slide_gate.stet | These are the controls. The gate tells a finger's slide from its scroll. |
| margin.stet, tip_line.stet, caption.stet, column.stet | These show the words, some of which come from sportswriting.stet and gazetteer.stet. steady_column.stet keeps results from scrolling the column. |
| loudspeaker.stet | This plays the arrivals. |

A module's tests are in the .tests file beside it, and count their times from the page's opening. They share rules/fixtures.tests for running a lake, reader.tests for working the page, and sightings.tests for reading its dots. The scripts in test/ check what a page test can't, such as sound or a pen. Spec functions and the tests' slow models may look like copies of the code that they check, but have to stay independent of it.

The page uses Stet's look and icons, with the browser's own sliders and switch. It leaves widgets/range_slider, which has two thumbs, and extra/gestures, which merges all fingers into one pan or zoom, since here each finger holds its own thing. It leaves widgets/shortcuts too, since that's for a whole page's commands, and the keys here belong to the picture.
