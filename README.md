# Photo Finish on Ice

Sunrise cracks a frozen lake, and a newspaper covers it as a sport. Each crack sends out a quick, fine **ping** and a slow, fat **boom** through the dots of a halftone photograph. When a ping and a boom reach the listener within a fifth of a second, a photo-finish strip is stamped in the margin under a headline.

- **Drag the listener,** press a spot on the ice, or select the picture and use the arrow keys. The point of their skate is the finish line.
- **Push the sun,** in the sky or by its slider. A small cross marks ice that's about to crack. Stand near one, and its boom may beat a distant ping.
- **Thicken the ice** for a faster track, or thin it for more cracks.
- **See photo** shows a result's two waves as they were when the winner arrived.
- There's slow motion, a pause and sound. Left alone, the lake keeps racing, day after day.

It's written in Stet, whose pages are experimental, and has been tried only in Chromium.

    stet run --watch                  # serves it on port 8080
    stet prove --thorough             # proves the claims
    stet test --thorough --scripts    # runs the tests, which need Node 22.15 and Chromium

## The rules that it keeps

The race runs in whole millimeters and milliseconds, whatever the frame rate. The proofs are of site/src/rules, and cover calls that don't panic.

**A ping always beats the boom from its own crack, by more the farther they travel.**
- Proved: a boom reaches the listener in a later millisecond than its ping, however the listener skates and however the ice changes. The ping's lead in distance grows in every millisecond.
- Only tested: for a listener who stands still, the lead in time grows with each meter.

**Every result matches what visibly reached the listener.**
- Proved: a wave is reported exactly when its front first reaches the listener, and no crack is cleared away before both of its waves have. The judge pairs only arrivals that it was given, a ping with a boom within 0.2 s, and misses no such pair if they're given in order. The winner, who gets the point, is the one with the earlier time.
- Only tested: the time and places that are written on each arrival, and the page's passing of arrivals to the judge. So is everything that's shown: that each ring is drawn at its front, to within a dot, and that the strips, headlines, figures and finish photographs agree with the result.

**The whole scene is black dots changing size on a fixed screen.**
- Only tested. One file draws on canvases, and all that it's given is a tone for each dot.

**The sun fires the cracks.**
- Proved: a crack fires only where the sun is warming the ice.
- Only tested: that cracks do fire all along the beam, and that warm ice is drawn bright.

The sound is tested only for turning on and off and playing without an error. Nobody has listened to it.

## Choices that the brief left open

- The listener skates quickly to the pointer and never jumps, so no wave can be skipped. During a pause they wait, and their goal is marked.
- A wave finishes once. If the listener outruns it and it passes again, that doesn't count.
- No crack fires within 32 m of the listener. That's what gives a ping time to pull clear.
- Only a ping and a boom make a photo finish. In a bunch, each such pair gets a strip, and the same millisecond is a dead heat. The margin keeps the latest six, and the score counts them all.
- Every visit opens two seconds into the same morning, and nothing is saved. No race is run in a hidden tab, and the page opens paused for someone who has asked for less motion.

## The code

In site/src, rules/ has the race, and picture/ turns it into the tones of dots. Neither has any vars or views. meeting.stet has the state, press.stet prints the dots, and app.stet lays out the page.

It uses Stet's look and icons, with the browser's own sliders. It leaves extra/gestures, which merges all fingers into one pan or zoom, since here each finger holds its own thing. It leaves widgets/shortcuts too, since the only keys are the arrows on the focused picture.
