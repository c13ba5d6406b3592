// Lines up the sounds of two stems.
import json { Json }
import ./stems { Place, Sound }

// One column of an alignment, which is also one correspondence. A side is none where that language
// has nothing.
pub data Match { place: Place, left: Text?, right: Text? }
pub Match is Json

// The positions of two sounds that are lined up with each other.
pub data Link { left: Size, right: Size }
pub Link is Json

// One of the two languages that are being compared.
pub table Side | other: Side {
  left         | :right
  right        | :left
}

pub const nothing = "∅"

pub fn Match.sound_on(self, side: Side) -> Text? {
  if side == :left { @left } else { @right }
}

pub fn Match.left_label(self) -> Text { @left else nothing }

pub fn Match.right_label(self) -> Text { @right else nothing }

pub fn Match.label(self) -> Text { "{@left_label()} : {@right_label()}" }

pub fn Match.full_label(self) -> Text { "{@label()} ({@place.code})" }

// Two sounds at different places count at the later one.
pub fn both(left: Sound, right: Sound) -> Match {
  place = if Int(left.place) > Int(right.place) { left.place } else { right.place }
  Match { place, left: left.plain, right: right.plain }
}

pub fn left_alone(sound: Sound) -> Match {
  Match { place: sound.place, left: sound.plain, right: none }
}

pub fn right_alone(sound: Sound) -> Match {
  Match { place: sound.place, left: none, right: sound.plain }
}

// Every alignment that's shown or counted comes from here. So whatever the links say, and even if
// they come from a damaged file, each sound is in one column, whole and in order.
pub fn columns(left: [Sound], right: [Sound], links: [Link]) -> List<Match> {
  claim result.filter_map(column => column.left) == left.map(sound => sound.plain)
  claim result.filter_map(column => column.right) == right.map(sound => sound.plain)
  claim every column in result { column.left is not none or column.right is not none }

  var laid_out = List<Match>(), i: Size = 0, j: Size = 0
  while i < left.size or j < right.size {
    invariant i <= left.size and j <= right.size
    invariant laid_out.filter_map(column => column.left) == left[..i].map(sound => sound.plain)
    invariant laid_out.filter_map(column => column.right) == right[..j].map(sound => sound.plain)

    if i < left.size and j < right.size and links.has(Link { left: i, right: j }) {
      laid_out.push(both(left[i], right[j]))
      (i, j) = (i + 1, j + 1)
    } else if i < left.size
        and (j == right.size or not links.any(link => link.left == i and link.right > j)) {
      laid_out.push(left_alone(left[i]))
      i += 1
    } else {
      laid_out.push(right_alone(right[j]))
      j += 1
    }
  }

  laid_out
}

// The columns that `best_links` chooses from.
pub fn possible_columns(left: [Sound], right: [Sound]) -> List<Match> {
  var possible = left.map(left_alone) + right.map(right_alone)
  for first in left {
    for second in right {
      if first.place.is_vowel == second.place.is_vowel { possible.push(both(first, second)) }
    }
  }

  possible
}

type Step = pair_up | skip_left | skip_right
data Choice { step: Step, total: Int }

// Finds the links whose columns are worth the most, by Needleman and Wunsch's method. It never
// links a vowel to a consonant, and in a tie it links the earlier sounds.
pub fn best_links(left: [Sound], right: [Sound], worth: fn(Match) -> Int) -> List<Link> {
  left_gaps = left.map(sound => worth(left_alone(sound)))
  right_gaps = right.map(sound => worth(right_alone(sound)))

  // `best[i * width + j]` is the best way to line up left[i..] with right[j..].
  width = right.size + 1
  var best = List.filled((left.size + 1) * width, Choice { step: :pair_up, total: 0 })
  for i in reverse 0..=left.size {
    for j in reverse 0..=right.size {
      at = i * width + j
      var choices = List<Choice>()
      if i < left.size and j < right.size and left[i].place.is_vowel == right[j].place.is_vowel {
        choices.push(Choice {
          step: :pair_up,
          total: worth(both(left[i], right[j])) + best[at + width + 1].total,
        })
      }

      if i < left.size {
        choices.push(Choice { step: :skip_left, total: left_gaps[i] + best[at + width].total })
      }

      if j < right.size {
        choices.push(Choice { step: :skip_right, total: right_gaps[j] + best[at + 1].total })
      }

      if choices.min_by(choice => -choice.total) is some(choice) { best[at] = choice }
    }
  }

  links_along(best, left.size, right.size)
}

fn links_along(best: [Choice], left_size: Size, right_size: Size) -> List<Link> {
  var links = List<Link>(), i: Size = 0, j: Size = 0
  while i < left_size and j < right_size {
    step = best[i * (right_size + 1) + j].step
    if step == :pair_up { links.push(Link { left: i, right: j }) }
    if step != :skip_right { i += 1 }
    if step != :skip_left { j += 1 }
  }

  links
}

// Parts two sounds that are linked. Otherwise links them, and drops the links that are in the way.
pub fn toggled(links: [Link], chosen: Link) -> List<Link> {
  before = links.filter(link => link.left < chosen.left and link.right < chosen.right)
  after = links.filter(link => link.left > chosen.left and link.right > chosen.right)
  if links.has(chosen) { before + after } else { before + [chosen] + after }
}
