import ./photograph { Photograph }

view Page() {
  <main>
    <h1>"Photo Finish on Ice"</h1>
    <Photograph/>
  </main>
}
