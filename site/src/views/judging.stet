// The main screen, with the queue, the pair to judge and the table so far.
import icons { Icon }
import ../state/current
import ../state/desk
import ./implied_pairs { ImpliedPairs }
import ./outcome { LatestOutcome }
import ./pair_card { PairCard }
import ./queue_list { QueueList }
import ./table_so_far { TableSoFar }

pub view Judging() {
  <div class="judging">
    <div class="middle">
      if desk.shown is some(found) { <PairCard found={found}/> } else { <Finished/> }
      <ImpliedPairs/>
      <LatestOutcome/>
    </div>
    <div class="waiting"><QueueList/></div>
    <div class="table"><TableSoFar/></div>
  </div>
}

view Finished() {
  ruled = current.comparison.ruled

  <div class="notice card">
    <Icon name={icons.check_check}/>
    if ruled.is_empty() {
      <h2>"Nothing to compare"</h2>
      <p>
        "{current.left_name} and {current.right_name} have no meaning in common. Add words for the same meanings to both."
      </p>
    } else {
      <h2>"The queue is empty"</h2>
      <p>
        "You ruled {ruled.count(found => found.ruling?.verdict is some(:related))} of {ruled.size.with_noun("pair", "pairs")} related, and found {current.comparison.regular().size.with_noun("regular correspondence", "regular correspondences")}."
      </p>
    }
  </div>
}
