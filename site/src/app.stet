// A board on which to wire up a handball tournament, and the checks that go with it.
import ./board/board { Board }
import ./desk

view Page() {
  <div class="app">
    <header class="top"><h1>{desk.tournament.name}</h1></header>
    <main><Board/></main>
  </div>
}
