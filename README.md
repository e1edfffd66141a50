# Photo Finish on Ice

Sunrise cracks a frozen lake, and a newspaper covers it as a sport. Each crack sends out a quick, fine **ping** and a slow, fat **boom** through the dots of a halftone photograph. When a ping and a boom reach the listener within a fifth of a second, a photo-finish strip is stamped in the margin under a headline.

- **Drag the listener,** press an open spot on the ice, or select the picture and use the arrow keys, with Shift for a single meter. The point of their skate is the finish line.
- **Push the sun,** in the sky or by its slider, where the space bar holds it still. A small cross marks ice that's about to crack. Stand near one, and its boom may beat a distant ping.
- **Fire the starting pistol** by pressing a cross, or with Enter for the one nearest the listener, and that ice cracks at once.
- **Thicken the ice** for a faster track, or thin it for more cracks. Its edge shows along the near shore.
- **A pale wave** has finished, and doesn't count if it passes again.
- **See photo** shows a result's two waves, and the ice, as they were when the winner arrived.
- **Take the tip,** by its mark on the ice or by its button, and the listener skates to a spot where a nearby boom will just beat a distant ping. That result is a **scoop**.
- There's slow motion, a pause and sound. Left alone, the lake keeps racing, day after day.

It's written in Stet, whose pages are experimental, and has been tried only in Chromium.

    stet run --watch                  # serves it on port 8080
    stet prove --thorough             # proves the claims
    stet test --thorough --scripts    # runs the tests, which need Node 22.15, Python 3.10 and Chromium

## The rules that it keeps

The race runs in whole millimeters and milliseconds, whatever the frame rate. The proofs cover the race itself, so long as nothing panics. None of them says what the picture or the words look like. That each control does the right thing to the race is only tested, except where a line below says more.

**A ping always beats the boom from its own crack, by more the farther they travel.**
- Proved, over a whole meeting: every boom that reaches the listener is timed in a later millisecond than its own ping, however the listener skates and however the ice changes. No result has a boom beating or tying with its own ping. The ping's lead in distance grows in every millisecond.
- Proved, for a listener who stands still: had they stood a meter or more farther from the same crack, the ping would have won by more time, however the ice changed on the way.

**Every result matches what visibly reached the listener.**
- Proved, of the arrivals: a wave is reported once, exactly when its front first reaches the listener. The report has its true crack, starting place, finishing place and times. No crack is cleared away before both of its waves have arrived.
- Proved, of the results: every arrival since the page opened is judged, and nothing else is. Each ping and boom that arrive within 0.2 s count once in the score, for the earlier one or as a tie, even in a bunch. The margin's list is the latest six of those pairs, newest first, apart from an older scoop.
- Proved, of "See photo": each result in that list has a photo from the millisecond that the winner arrived. In it the winner has reached the listener, and the other wave hasn't, unless it's a dead heat.
- Only tested: that a photo has the ice as it was then, that the page keeps the race going at the right pace, and everything that's shown. Each ring is drawn at its front, to within a dot. Each arrival's own crest shows at the skate, on the open ice, on three very crowded lakes and at 15 places around the shore, and so does the winner's in a finish photograph. The strips, headlines, figures, times of day and photos agree with their results.

**A wave that can still count is never pale, and a finished one that comes at the listener again always is.** Pale is at most half as strong as the faintest unfinished wave of its kind.
- Proved: both of those, of the strength that's worked out for each wave, however the listener skates. A pale one that comes again keeps at least a fifth of a new wave's strength.
- Only tested: that the dots are drawn at that strength, and the fade itself. A wave keeps its full strength for at least 0.1 s of race time after it arrives, and is pale by 0.5 s, or at once if it's outrun. It never regains strength, and "See photo" has both rivals in full.

**No headline says anything that its own figures deny.** It speaks of distance only if the longer run is at least one and a half times the shorter, in the printed meters. Then the longer may be called long from 300 m, and the shorter short up to 150 m.
- Only tested, on drawn races and on each side of each limit: that rule, any talk of an upset, of who left first or of a chase, and that no headline appears twice running. The tests go by a list of what each phrase claims, so add a new phrase to it.

**The whole scene is black dots changing size on a fixed screen.**
- Checked by the compiler: only printer.stet may use a canvas.
- Proved: printing the dots changes only a pixel's opacity, and never its color.
- Only tested: that what the printer puts on the canvas is black dots, which stay where they are, and are round until they're large enough to touch. They keep their light paper in a browser's dark and high-contrast themes. Each centimeter of ice adds to its edge, which covers no dot on the course. The whole photograph shows without scrolling in 46 sizes of wide window, from 568 by 260 to 1100 by 620.

**Every picture comes back as it was when the browser has reset its graphics.**
- Only tested: a script crashes Chromium's emulated GPU as the race runs, during a pause, with a photo open and after a change of size. Half a second after the browser recovers, each canvas has the pixels that it should.

**Results never scroll the column away, and every strip can be reached.**
- Only tested: the column holds still to within a pixel, in five wide windows and two narrow ones, from several places that include the page's foot.

**Scrolling never changes the race.** A finger on a slider does nothing until it drags sideways, lifts as a tap, or has rested for 0.3 s. The mouse and the keys act at once.
- Only tested: that rule, and that seven kinds of swipe from either slider leave the sun, the ice, the tip, an open photo and the knobs as they were.

**The sun fires the cracks, or readies them for the reader.**
- Proved: a crack, even one that's fired by hand, fires only where the sun's warmth is above zero, and at least 32 m from the listener. There's no warmth without daylight.
- Proved: when the sun's next crack is chosen, it's the most strained place that's ready, and there's none only if no place is ready.
- Only tested: that the sun sets and rises, and that its warmth lies in a beam, which is drawn bright. Cracks do fire all along it, even if it's pushed to and fro, and never ashore. They're drawn with a cross, a burst and a scar. While the sun, the ice and the listener stay put, each cross cracks within ten seconds. That's tested only where the sun hasn't been pushed to and fro. After that a cross may wait longer, behind a volley.

**With Sound on, each arrival is played once.**
- Proved, assuming Stet's experimental model of a page: each arrival that's passed on to be played goes to the loudspeaker once.
- Only tested: that every arrival is passed on, and the sound itself. A script has Chromium render the page's output, and finds each of the first nine arrivals in it with Sound on, and no new note with Sound off. Nobody has listened to it.

## Tips

An **upset** is a photo finish that the boom wins, where the ping's run is at least one and a half times the boom's, in the printed meters. A **tip** is a spot, and the upset that the listener will get within 10 s by being sent there now. Times are race time.

**A tip that's taken at any moment while it's on offer, and isn't called off, comes true to the millisecond.**
- Proved, over a whole meeting: whichever millisecond it's taken in, its boom and its ping reach the listener at its spot, at just the times that it gave, and make an upset. Its ping is due within 10 s of any moment on offer.
- Proved: one tip at most is offered or running. None is while the sun is held or Tips is off. Untouched, an offer stays the same for at least 2 s. Sending the listener elsewhere, pushing or holding the sun, changing the ice, firing a cross or turning Tips off drops it at once, taken or not.
- Only tested: that tips come at all, and that one stays for as long as it works. Left alone, the first comes within 3 s, and over ten minutes there's one at least half the time, with no wait over 20 s. They come again after the reader's moves.

**Tips never fix a race.**
- Proved: taking a tip does to the lake just what sending the listener there by hand does. The switch does nothing to it, and each millisecond runs as it would with no tipster. The results follow from the arrivals, as above.

**The scoops counted are exactly the taken tips that came in.**
- Proved: the count goes up by one in the millisecond that a running tip falls due, and at no other time. That tip's own result becomes the latest scoop, and no other is newly labeled as one, even in a bunch.
- Proved: the margin's list has the latest six and the latest scoop, each once, and the scoop still has its photo.

Only tested, of all three: the line's words and countdown, the button, the switch, the labels and the mark, and that the pace, Sound and "See photo" leave a tip running. The mark hides no arrival's crest, and takes a press over 44 by 44 pixels in a picture as small as 300 wide, apart from one that's within 8 pixels of a cross in plain sight. Frame times were only measured by hand, and rose by about 0.5 ms.

## The reader's pistol

A press goes to the first of these that fits:
1. The listener, or else the tip's mark, where it's drawn. That takes in the white rim, give or take a dot.
2. The nearest cross within 8 screen pixels whose middle neither of those covers.
3. The listener, or else the mark, for a near miss.
4. The nearest cross within 16 screen pixels.
5. The sun in the sky, or the listener on the ice.

A press on a cross fires it and sends the listener nowhere, and a drag fires nothing. Enter fires the cross that's nearest the listener on the ice, once however long it's held. Both work during a pause, and neither while "See photo" is open. It's an ordinary crack, except that it neither waits 0.4 s after another nor makes the next one wait.

**Each press on a cross fires exactly one crack, there and then. Ice that has no cross is never cracked by hand.**
- Proved: a shot at a place that has a cross adds one crack, at that place and in that millisecond, and leaves the other cracks, the sun and the listener as they were. That ice loses its strain and its cross, and no other ice changes. The 0.4 s wait between the sun's own cracks is neither longer nor shorter. A shot at any other place changes nothing.
- Proved, assuming Stet's experimental model of a page: a press or a key fires once at most, and a key's repeat fires nothing. A press that has picked a cross fires that one, and doesn't send the listener there. A shot is refused while a photo is open.
- Proved: the cross that's chosen for Enter is the nearest to the listener on the ice, and there's none only if the lake has none.
- Only tested: which cross a press picks, if any, that Enter fires its cross, and everything that's shown. It's also only tested that a drag fires nothing, that the press which closes a photo doesn't fire too, and that a wobble after a shot moves nobody. The proofs go by the same list of crosses as the picture, and that the right ice gets a cross is only tested.

**For 0.5 s of real time after a press fires a cross, another within 16 screen pixels of that press moves neither the listener nor the sun.** It can still fire another cross.
- Proved, assuming Stet's experimental model of a page: a press sends the listener, takes a tip, or pushes or holds the sun only after it has been found not to be such a press.
- Only tested: which presses those are, that their wobble moves nothing, and that they still fire.

**Left alone, the lake races just as it did before the reader had a pistol.**
- Only tested: each of the 832 arrivals in the first ten minutes has the same crack, starting place and times, and the score is the same.

## Settled by the owner

- A wave never counts again. It fades once it has finished.
- Crests may merge on a crowded lake, so long as the listener calls each arrival and "See photo" shows the winner's crest.
- "By more the farther they travel" has to hold only within one race, for a listener who stands still.
- A loser whose crack fired after the winner arrived still counts.
- No crack fires within 32 m of the listener.
- The headline "Upset! Boom waddles home ahead of ping" begins "Shock!" when its result is no upset by the printed meters.
- A wait for a tip may pass 20 s on any ice.
- A cross may wait over ten seconds behind a volley, and may go out as the beam drifts on.
- Shots have no limit.
- An old scoop may repeat the headline above it.

These stay as known limits:
- The masthead overlaps at 400% zoom in a small window.
- If the mouse's release is lost, the sun is held until the picture is clicked.
- A slow phone draws fewer frames.

That settles every point in REVIEWS.md that hasn't been fixed.

## Choices that the brief left open

- The listener skates quickly to the pointer and never jumps, so no wave can be skipped. During a pause they wait, and their goal is marked.
- The sun's own cracks fire at least 0.4 s apart. A pushed sun can fire one with no cross before it, or leave a cross's ice to wait for more sun.
- Only a ping and a boom make a photo finish. In a bunch, each such pair gets a strip, and the same millisecond is a dead heat. The margin keeps the latest six and the latest scoop, and the score counts them all.
- A note that's already sounding dies away when Sound is turned off.
- "Weary", "epic", "from the clouds", "runs out of lake" and "home ice" count as talk of distance.
- In a short window, the masthead is one line. If it's also over 960 pixels wide and under about 470 tall, the photograph may shrink so that all of it shows.
- In a finish photograph the names move aside for the listener, and a crack's mark is left out if it would cover the finish.
- Tips are found as the race runs, so no new one comes during a pause, or until the listener has stood still for a moment. Any change to the race withdraws an offer, even one that would still have worked.
- Firing a cross is a change to the race, so it withdraws an offer and calls off a taken tip, and the line says so. Otherwise a tip could fail, since the shot may take away one of its cracks or move a later one. Enter with no cross leaves a tip alone.
- On a small screen, a cross by the far shore takes a press within its 16 pixels even in the sky. Enter reaches a cross that's behind the listener or the mark, and leaves an open photo open.
- A reader who strains the whole lake and fires all of it in one pause gets nearly black ice for some seconds, with the calls and the photos still right, and strips that replace each other before they've faded in. Measured by hand, that slows the page to about 15 frames a second.
- A tip's spot is at least 110 m east or west of the listener, so that a finger can tell them apart. A press on a taken tip's mark does nothing, and a press on the listener calls it off only if it moves them.
- The mark isn't drawn in a small clearing around the skate, so a cross there is in plain sight. The listener's calls and their goal's hoop take no presses.
- A drag on a slider is sideways once it has gone over 15 pixels across, and farther across than up or down. A finger that creeps up or down isn't resting, and a pen counts as a finger.
- Beside the photograph, the margin never gets shorter, so there may be a little bare paper under its last strip. Under the photograph, the page holds a strip still only while none of the column shows. If the margin's heading shows as well, a new strip pushes the column down without any scrolling.
- The line gives news of a scoop or a call-off until the next offer, which waits at least 4 s. Working the switch clears that news. The score shows scoops once there is one, and an earlier scoop keeps its label while it's among the latest six.
- The line is at the head of the margin in a wide window, under the photograph in a narrow one, and beside it on a phone that's on its side.
- Every visit opens two seconds into the same morning, and nothing is saved. No race is run in a hidden tab, and the page opens paused for someone who has asked for less motion.

## The code

In site/src, rules/ has the race, and picture/ turns it into the tones of dots. Neither has any vars or views. rules/coverage.stet joins the lake to its results and its tips. rules/scout.stet guesses at a tip, rules/rehearsal.stet decides for how long it's true, and rules/tipster.stet spreads that work over many frames. rules/logbook.stet, rules/time_trial.stet and rules/form_book.stet are only for the proofs. meeting.stet has the state, printer.stet prints the dots, slider.stet tells a finger's slide from its scroll, and app.stet lays out the page.

It uses Stet's look and icons, with the browser's own sliders and switch. It leaves widgets/range_slider, which has two thumbs, and extra/gestures, which merges all fingers into one pan or zoom, since here each finger holds its own thing. It leaves widgets/shortcuts too, since the only keys are the arrows and Enter on the focused picture, and that part is for a whole page's commands.
