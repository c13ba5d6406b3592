import ./state/desk
import ./views/judging { Judging }
import ./views/witnesses { Witnesses }

view Page() {
  <div class="page">
    <header class="masthead">
      <h1>"Are these words related?"</h1>
    </header>
    <main>
      <Judging/>
    </main>
    if desk.inspected is some(inspected) { <Witnesses inspected={inspected}/> }
  </div>
}
