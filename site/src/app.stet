import ./stage { Stage }

view Page() {
  <main class="dark">
    <header><h1>"The Undecided Waterwheel"</h1></header>
    <Stage/>
  </main>
}
