// The correspondent's column, which is also the instructions.
import browser
import ./steady_column

pub view Column() {
  <section
    class="column"
    class.in-sight={steady_column.is_column_in_sight}
    aria-labelledby="column-title"
    on.mount={steady_column.watch_column(element)}
  >
    <h2 id="column-title">"High notes are favorites again as the lake opens its season"</h2>
    <div>
      <p>
        "In lake ice, high notes travel faster than low ones. So whenever the sun fires a crack, "
        "two runners leave the blocks: Ping, a flurry of fine ripples, and Boom, a fat, slow "
        "swell. No Boom has ever beaten the Ping from its own crack, and the longer the course, "
        "the worse it gets."
      </p>
      <p>
        <b>"The finish line"</b>
        " is the point of our listener’s skate. A wave finishes once, the first time it touches. "
        "Drag the listener, press an open spot on the ice, or select the picture and use the arrow "
        "keys."
      </p>
      <p>
        <b>"A pale wave"</b>
        " has already finished, and is only on its lap of honor. It runs on to the shore, and "
        "doesn’t count if it passes the skate again."
      </p>
      <p>
        <b>"To fix a race,"</b>
        " give Boom a rival from another crack. A small cross marks ice that is about to give. "
        "Stand near it, but not so near that the starter calls it off, and let its swell touch "
        "you just ahead of some distant ripple. Backing away to stall the finish is frowned upon, "
        "and works. Slow motion helps."
      </p>
      <p>
        <b>"To fire the starting pistol"</b>
        " yourself, press a cross, or select the picture and press Enter for the one nearest the "
        "listener. That ice cracks at once, even during a pause, though its waves wait for the race "
        "to go on."
      </p>
      <p>
        <b>"Our tipster"</b>
        " rings a spot where a nearby Boom is about to upset a distant Ping, and is never wrong. "
        "Press the ring or “Take the tip”, and the result is your scoop. But send the listener "
        "elsewhere, touch the sun, change the ice or fire a cross, and the tip is off. Purists may "
        "switch off Tips."
      </p>
      <p>
        <b>"The going."</b>
        " Thick ice is a faster track, and thin ice cracks more often. Its edge shows along the "
        "near shore. Sudden sunshine on cold ice can set off a whole volley."
      </p>
      <p>
        <b>"At the typewriter,"</b>
        " Shift and an arrow move the listener by a single meter. On the sun’s slider, Page Up and "
        "Page Down give it a good shove, and the space bar holds it still."
      </p>
      <p>
        <b>"Reading the strips."</b>
        " Ping has the top lane and Boom the bottom. The winner is on the line, and each notch "
        "behind it is a twentieth of a second. Readers who doubt the judges may see the photo."
      </p>
    </div>
  </section>
}
