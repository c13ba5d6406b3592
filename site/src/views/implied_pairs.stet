// The button that accepts the implied pairs whose every column is regular.
import ../state/current
import ../state/desk

// The second half of a double click would accept the pairs that the first half made regular.
pub view ImpliedPairs() {
  live count = current.comparison.queue.count(found => found.is_implied)

  if @count == 0 { return }
  <div class="implied">
    <p>
      "{@count.with_noun("pair is", "pairs are")} implied by your other verdicts."
      <small>"Those whose every sound is regular can be accepted together."</small>
    </p>
    <button
      disabled={desk.ready.is_empty()}
      on.click={if event.click_count != 2 { desk.accept_ready() }}
    >
      "Accept {desk.ready.size.with_noun("implied pair", "implied pairs")}"
    </button>
  </div>
}
