# Photo Finish on Ice

Sunrise cracks a frozen lake, and a newspaper covers it as a sport. Each crack sends out a quick, fine **ping** and a slow, fat **boom** through the dots of a halftone photograph. When a ping and a boom reach the listener within a fifth of a second, a photo-finish strip is stamped in the margin under a headline.

- **Drag the listener,** press a spot on the ice, or select the picture and use the arrow keys, with Shift for a single meter. The point of their skate is the finish line.
- **Push the sun,** in the sky or by its slider, where the space bar holds it still. A small cross marks ice that's about to crack. Stand near one, and its boom may beat a distant ping.
- **Thicken the ice** for a faster track, or thin it for more cracks.
- **See photo** shows a result's two waves as they were when the winner arrived.
- There's slow motion, a pause and sound. Left alone, the lake keeps racing, day after day.

It's written in Stet, whose pages are experimental, and has been tried only in Chromium.

    stet run --watch                  # serves it on port 8080
    stet prove --thorough             # proves the claims
    stet test --thorough --scripts    # runs the tests, which need Node 22.15, Python 3.10 and Chromium

## The rules that it keeps

The race runs in whole millimeters and milliseconds, whatever the frame rate. The proofs cover calls that don't panic, and none of them says what the picture or the words look like.

**A ping always beats the boom from its own crack, by more the farther they travel.**
- Proved, over a whole meeting: every boom that reaches the listener is timed in a later millisecond than its own ping, however the listener skates and however the ice changes. No result has a boom beating or tying with its own ping. The ping's lead in distance grows in every millisecond.
- Proved, for a listener who stands still: had they stood a meter or more farther from the same crack, the ping would have won by more time, however the ice changed on the way.

**Every result matches what visibly reached the listener.**
- Proved, of the arrivals: a wave is reported once, exactly when its front first reaches the listener. The report has its true crack, starting place, finishing place and times. No crack is cleared away before both of its waves have arrived.
- Proved, of the results: the judge gets every arrival since the page opened, and no others. Each ping and boom that arrive within 0.2 s count once in the score, for the earlier one or as a tie, even in a bunch. The margin's list is the latest six of those pairs, newest first.
- Proved, of "See photo": for each result in that list, the lake is kept as it was when the winner arrived. In it the winner has reached the listener, and the other has only if it's a dead heat.
- Only tested: that the page keeps the race going at the right pace, and everything that's shown. Each ring is drawn at its front, to within a dot. Each arrival's own crest shows at the skate, on the open ice, on three very crowded lakes and at 15 places around the shore, and so does the winner's in a finish photograph. The strips, headlines, figures, times of day and photos agree with their results.

**The whole scene is black dots changing size on a fixed screen.**
- Checked by the compiler: only press.stet may use a canvas.
- Proved: printing the dots changes only a pixel's opacity, and never its color.
- Only tested: that what the press puts on the canvas is black dots, which stay where they are, and are round until they're large enough to touch. They keep their light paper in a browser's dark and high-contrast themes.

**The sun fires the cracks.**
- Proved: a crack fires only where the sun's warmth is above zero, and at least 32 m from the listener. There's no warmth without daylight.
- Proved: whenever the starter picks a place, it's the most strained of those that are ready to crack, and it picks none only if none is ready.
- Only tested: that the sun sets and rises, and that its warmth lies in a beam, which is drawn bright. Cracks do fire all along it, even if it's pushed to and fro, and never ashore. They're drawn with a cross, a burst and a scar. While the sun, the ice and the listener stay put, each cross cracks within ten seconds.

It's proved that the page calls the loudspeaker once for each arrival, assuming Stet's experimental model of a page. The sound itself is tested only for turning on and off, playing without an error, and a ping being the higher note. Nobody has listened to it.

## Open questions

- **Should a wave count again if it passes again?** The listener can outrun a wave that has finished, and it then looks like any other, but doesn't count. For a listener who went to a new cross every three seconds, that was about one touch in six, and in 2 of 135 results such a wave of the loser's kind touched just before the winner. Counting it would let a boom beat its own ping. The other choice is to fade each wave once it has finished.
- **Must each wave stand out on a crowded lake?** Crests that cross merge into one dark band. With cracks firing as fast as they can, about 1 arrival in 60 darkened the ice at the skate only slightly. The listener still calls each one, and "See photo" takes the other waves away. Fading the finished waves would help here too, but would leave much of the lake paler.
- **Does "by more the farther they travel" have to hold between any two races?** Here it holds within one. A listener who skates between the two arrivals changes the gap in time, and so does other ice: a ping wins by 1.26 s over 100 m of the thinnest, and by 0.95 s over 150 m of the thickest. The other choice is ice that doesn't change the speeds.
- **Is it a photo finish if the loser hadn't started?** A loser's crack may fire just after the winner has arrived, as in 1 of those 135 results. It counts, and the photo marks its place, but has no wave for it yet. The judge could leave such pairs out.
- **May the ice crack at the listener's feet?** No crack fires within 32 m of them, however warm it is, and a cross goes out while they're that near. That's what gives a ping time to pull clear. Without it, a boom could tie with its own ping.

## Choices that the brief left open

- The listener skates quickly to the pointer and never jumps, so no wave can be skipped. During a pause they wait, and their goal is marked.
- Cracks fire at least 0.4 s apart. A pushed sun can fire one with no cross before it, or leave a cross's ice to wait for more sun.
- Only a ping and a boom make a photo finish. In a bunch, each such pair gets a strip, and the same millisecond is a dead heat. The margin keeps the latest six, and the score counts them all.
- In a finish photograph the names move aside for the listener, and a crack's mark is left out if it would cover the finish.
- Every visit opens two seconds into the same morning, and nothing is saved. No race is run in a hidden tab, and the page opens paused for someone who has asked for less motion.

## The code

In site/src, rules/ has the race, and picture/ turns it into the tones of dots. Neither has any vars or views. rules/coverage.stet joins the lake to its results, and rules/logbook.stet and rules/time_trial.stet are only for the proofs. meeting.stet has the state, press.stet prints the dots, and app.stet lays out the page.

It uses Stet's look and icons, with the browser's own sliders. It leaves extra/gestures, which merges all fingers into one pan or zoom, since here each finger holds its own thing. It leaves widgets/shortcuts too, since the only keys are the arrows on the focused picture.
