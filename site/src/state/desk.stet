// What's in front of the linguist just now. None of it is saved.
import ../rules/alignment { Link, Side }
import ../rules/comparison { Case, Effect }
import ../rules/evidence { Stems }
import ../rules/study { Pair, Ruling, Verdict }
import ./commands
import ./current
import ./notebook { Sides }
import ./screens

// A pair that was picked from a list, in place of the head of the queue.
var chosen: Pair? = none

// The pairs that were put off, in the order that they will come round again. With their stems, they
// can't be taken for another study's, and so they outlast a change of study.
var postponed: List<Stems> = []

// It has several pairs if they were implied, and were accepted together.
pub data Outcome { pairs: List<Pair>, verdict: Verdict, effect: Effect }

pub var outcome: Outcome? = none

pub live queue =
  current.comparison.queue.sorted_by(found => @postponed.find(found.assessment.stems) else -1)

live next: Case? = if @chosen is some(pair) and current.comparison.find(pair) is some(found) {
  found
} else {
  @queue.first()
}

// A sound that's been clicked, and is waiting for a partner in the other word.
pub data Pick { side: Side, position: Size }

// An alignment that's being made by hand. It applies only to the stems that it was begun on.
data Adjustment { stems: Stems, links: List<Link>, pick: Pick? }

var adjustment: Adjustment? = none

live by_hand: Adjustment? = if @adjustment?.stems == @next?.assessment.stems {
  @adjustment
} else {
  none
}

pub live pick: Pick? = @by_hand?.pick

pub live is_adjusted =
  @by_hand is some(made) and @next is some(found) and made.links != found.assessment.links

pub live shown: Case? = if @next is some(found) and @by_hand is some(made) {
  Case { ..found, assessment: current.comparison.assess(found.pair, made.links, current.lexicon) }
} else {
  @next
}

// The pair on the desk goes by the alignment that's shown, which may have been made by hand.
pub live ready = comparison.ready_to_accept(
  if @is_adjusted { @queue.map(found => as_shown(found)) } else { @queue },
  @postponed,
)

fn as_shown(found: Case) -> Case {
  if @shown is some(shown) and shown.pair == found.pair { shown } else { found }
}

pub fn choose(pair: Pair) {
  @chosen = pair
  screens.go_to(:judging)
}

// Moving the focus also scrolls to the pair, which on a phone is far above the lists.
pub fn open(pair: Pair) {
  choose(pair)
  Window.focus("pair")
}

// The pair may be of other languages than those that are being compared.
pub fn open_among_all(pair: Pair) {
  (left, right) = (current.words[pair.left].language, current.words[pair.right].language)
  commands.compare(Sides { left, right })
  open(pair)
}

// A correction may move the pair down the queue, so the pair is held on the desk.
pub fn correct(word: Int) {
  @chosen = @shown?.pair
  screens.open(:word_editor(word))
}

// Picking a sound in each word lines the two up, or parts them if they already are.
pub fn pick_sound(clicked: Pick) {
  assessed = copy @shown?.assessment else return
  var made = Adjustment { stems: assessed.stems, links: assessed.links, pick: none }
  if @pick is some(first) and first.side != clicked.side {
    (left, right) = if first.side == :left { (first, clicked) } else { (clicked, first) }
    made.links = alignment.toggled(made.links, Link { left: left.position, right: right.position })
  } else if @pick != some(clicked) {
    made.pick = clicked
  }

  @adjustment = made
}

pub fn drop_adjustment() { @adjustment = none }

pub fn give(verdict: Verdict) {
  found = copy @shown else return
  before = copy current.comparison
  ruling = before.ruling_for(found.pair, verdict, found.assessment.links, current.lexicon)
  if not commands.rule(found.pair, Ruling { ..ruling, loan: found.ruling?.loan else :both }) {
    return
  }

  @outcome = Outcome {
    pairs: [found.pair],
    verdict,
    effect: Effect.between(before, current.comparison),
  }

  leave(found.assessment.stems)
}

pub fn accept_ready() {
  if @ready.is_empty() { return }
  before = copy current.comparison
  rulings = Map.of(
    @ready,
    found => (
      found.pair,
      before.ruling_for(found.pair, :related, found.assessment.links, current.lexicon),
    ),
  )

  if @shown is some(found) and rulings.has(found.pair) { leave(found.assessment.stems) }
  if not commands.rule_all(rulings) { return }
  @outcome = Outcome {
    pairs: rulings.keys(),
    verdict: :related,
    effect: Effect.between(before, current.comparison),
  }
}

pub fn postpone() {
  stems = copy @shown?.assessment.stems else return
  leave(stems)
  @postponed.push(stems)
}

pub fn forget_outcome() { @outcome = none }

// The desk refers to words by their ids, which mean nothing in another study.
pub fn clear() {
  (@chosen, @adjustment, @outcome) = (none, none, none)
  screens.close_dialog()
}

fn leave(stems: Stems) {
  (@chosen, @adjustment) = (none, none)
  @postponed.retain(other => other != stems)
}
