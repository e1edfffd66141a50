// Photo Finish on Ice: the sports page of a newspaper that covers the sounds in a frozen lake.
import ./column { Column }
import ./controls { Controls }
import ./keys
import ./margin { Margin }
import ./meeting
import ./photograph { Photograph }
import ./pointers
import ./rules/lake { Lake }

// Nothing but a press or a key on the photograph fires the pistol. A drag doesn't.
claim never uses Lake.fire_by_hand except [pointers.press, keys.press]
claim never uses Lake.fire_by_hand except [meeting.fire]

view Page() {
  <main class="paper light">
    <header>
      <p class="folio">
        <span>"The Morning Thaw"</span>
        <span>"Winter Sports"</span>
        <span>"Sunrise Edition"</span>
      </p>
      <h1>"Photo Finish on Ice"</h1>
    </header>
    <Photograph/>
    <Controls/>
    <Margin/>
    <Column/>
  </main>
}
