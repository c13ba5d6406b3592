// Lays out correspondences as ribbons between two columns of sounds. A ribbon is as thick as its
// count, so a split or a merger shows as a fork.
import ../rules/tallies { Tally }

// Even a sound with one pair needs room for its label.
const least_row_height = 24.0
const gap = 14.0

pub data Label { key sound: Text, middle: F64, thickness: F64 }

// `left` and `right` are the heights of the ribbon's middle at its two ends.
pub data Ribbon { tally: Tally, left: F64, right: F64, thickness: F64 }

pub data Drawing { left: List<Label>, right: List<Label>, ribbons: List<Ribbon>, height: F64 }

// One side's labels, and where each tally's ribbon ends there.
data Stack { labels: List<Label>, ends: List<F64>, height: F64 }

// `unit` is the thickness for one pair.
pub fn lay_out(counts: [Tally], unit: F64) -> Drawing {
  thicknesses = counts.map(tally => F64(tally.count) * unit)
  left = stack(counts.map(tally => tally.shown.left_label()), thicknesses)
  right = stack(counts.map(tally => tally.shown.right_label()), thicknesses)
  height = max(left.height, right.height)
  (left_top, right_top) = ((height - left.height) / 2.0, (height - right.height) / 2.0)
  Drawing {
    left: left.labels.map(label => Label { ..label, middle: left_top + label.middle }),
    right: right.labels.map(label => Label { ..label, middle: right_top + label.middle }),
    ribbons: List.filled_by(counts.size, i => Ribbon {
      tally: counts[i],
      left: left_top + left.ends[i],
      right: right_top + right.ends[i],
      thickness: thicknesses[i],
    }),
    height,
  }
}

// The sounds are stacked in the order that they first come, which keeps most ribbons from crossing.
fn stack(sounds: [Text], thicknesses: [F64]) -> Stack {
  var labels = List<Label>(), ends = List.filled(sounds.size, 0.0), top = 0.0
  for sound in Set.of(sounds) {
    own = List.filled_by(sounds.size, i => i).filter(i => sounds[i] == sound)
    bundle = own.sum(i => thicknesses[i])
    row_height = max(bundle + gap, least_row_height)
    var y = top + (row_height - bundle) / 2.0
    for i in own {
      ends[i] = y + thicknesses[i] / 2.0
      y += thicknesses[i]
    }

    labels.push(Label { sound, middle: top + row_height / 2.0, thickness: bundle })
    top += row_height
  }

  Stack { labels, ends, height: top }
}
