// Photo Finish on Ice: the sports page of a newspaper that covers the sounds in a frozen lake.
import ./column { Column }
import ./controls { Controls }
import ./margin { Margin }
import ./photograph { Photograph }

view Page() {
  <main class="paper light">
    <header>
      <p class="folio">
        <span>"The Morning Thaw"</span>
        <span>"Winter Sports"</span>
        <span>"Sunrise Edition"</span>
      </p>
      <h1>"Photo Finish on Ice"</h1>
    </header>
    <Photograph/>
    <Controls/>
    <Margin/>
    <Column/>
  </main>
}
