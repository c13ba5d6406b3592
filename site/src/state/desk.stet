// What's in front of the linguist just now. None of it is saved.
import ../rules/alignment { Match }
import ../rules/comparison { Case, Effect }
import ../rules/evidence { Stems }
import ../rules/study { Pair, Verdict }
import ./saved

// A pair that was picked from a list, in place of the head of the queue.
var chosen: Pair? = none

// The pairs that were put off, in the order that they will come round again.
var postponed: List<Pair> = []

pub data Outcome { pair: Pair, verdict: Verdict, effect: Effect }

pub var outcome: Outcome? = none

// A count whose pairs are being shown. It's the support for `judged`, or else the table's own
// count.
pub data Inspection { shown: Match, judged: Stems? }

pub var inspected: Inspection? = none

pub live queue = saved.compared.queue.sorted_by(found => @postponed.find(found.pair) else -1)

pub live shown: Case? = if @chosen is some(pair) and saved.compared.find(pair) is some(found) {
  found
} else {
  @queue.first()
}

pub fn choose(pair: Pair) {
  @chosen = pair
  @inspected = none
}

pub fn inspect(shown: Match, judged: Stems? = none) { @inspected = Inspection { shown, judged } }

pub fn stop_inspecting() { @inspected = none }

pub fn give(verdict: Verdict) {
  found = copy @shown else return
  before = copy saved.compared
  saved.rule(
    found.pair,
    before.ruling_for(found.pair, verdict, found.assessment.links, saved.words),
  )
  @outcome = Outcome { pair: found.pair, verdict, effect: Effect.between(before, saved.compared) }
  leave(found.pair)
}

pub fn postpone() {
  pair = @shown?.pair else return
  leave(pair)
  @postponed.push(pair)
}

// The desk refers to words by their ids, which mean nothing in another study.
pub fn clear() {
  (@chosen, @postponed, @outcome, @inspected) = (none, [], none, none)
}

fn leave(pair: Pair) {
  @chosen = none
  @postponed.retain(other => other != pair)
}
