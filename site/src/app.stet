import ./state/desk
import ./views/pair_card { PairCard }

view Page() {
  <div class="page">
    <header class="masthead">
      <h1>"Are these words related?"</h1>
    </header>
    <main>
      if desk.shown is some(found) { <PairCard found={found}/> }
    </main>
  </div>
}
