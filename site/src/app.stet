import ./views/judging { Judging }

view Page() {
  <div class="page">
    <header class="masthead">
      <h1>"Are these words related?"</h1>
    </header>
    <main>
      <Judging/>
    </main>
  </div>
}
