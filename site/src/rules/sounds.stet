// Groups a word's letters into sounds, so that mb or ŋgw is never taken apart.

// The letters of one sound, from `start` up to but not including `end`.
pub data Span { start: Size, end: Size }

spec fn is_written_at(letters: [Text], start: Int, sound: [Text]) -> Bool {
  start + sound.size <= letters.size and letters[start..start + sound.size] == sound
}

// Each of `size` letters is in exactly one sound.
spec fn covers(spans: [Span], size: Int) -> Bool {
  spans.is_empty() == (size == 0)
    and (if not spans.is_empty() { spans[0].start == 0 and spans[spans.size - 1].end == size })
    and (every i in 1..spans.size { spans[i].start == spans[i - 1].end })
    and every span in spans { span.start < span.end <= size }
}

// `known` has the letters of each sound that the language writes with several. Reading goes from
// left to right, and always takes the longest that fits.
pub fn find(letters: [Text], known: [List<Text>]) -> List<Span> {
  claim covers(result, letters.size)

  // No sound stops short of a known one that begins at the same letter.
  claim every span in result {
    every sound in known {
      if is_written_at(letters, span.start, sound) { span.start + sound.size <= span.end }
    }
  }

  // Letters are only ever joined into a known sound.
  claim every span in result {
    span.end == span.start + 1 or any sound in known { letters[span.start..span.end] == sound }
  }

  var spans = List<Span>(), start: Size = 0
  while start < letters.size {
    end = end_of_sound(letters, start, known)
    spans.push(Span { start, end })
    start = end
  }

  spans
}

fn end_of_sound(letters: [Text], start: Size, known: [List<Text>]) -> Size {
  require start < letters.size
  claim start < result <= letters.size
  claim every sound in known {
    if is_written_at(letters, start, sound) { start + sound.size <= result }
  }

  claim result == start + 1 or any sound in known { letters[start..result] == sound }

  var end: Size = start + 1
  for sound in known {
    if end - start < sound.size <= letters.size - start
        and letters[start..start + sound.size] == sound {
      end = start + sound.size
    }
  }

  end
}

// Joins each sound that ends in a tied letter to the next. `is_tied` has an item for each letter.
pub fn join_tied(spans: [Span], is_tied: [Bool]) -> List<Span> {
  proved require covers(spans, is_tied.size)
  claim covers(result, is_tied.size)

  // A tie bar cuts no sound, and no sound ends under one. No other end is lost.
  claim result.map(span => span.end)
    == spans.map(span => span.end).filter(end => end == is_tied.size or not is_tied[end - 1])

  var whole = List<Span>(), start: Size = 0
  for i, span in spans {
    invariant covers(whole, start)
    invariant if i > 0 {
      start <= spans[i - 1].end and (i < spans.size or start == is_tied.size)
    } else {
      start == 0
    }

    if span.end < is_tied.size and is_tied[span.end - 1] { continue }
    whole.push(Span { start, end: span.end })
    start = span.end
  }

  whole
}

test "the longest known sound wins, whatever the order of the list" {
  known: List<List<Text>> = [["ŋ", "g"], ["ŋ", "g", "w"], ["g", "w"], ["a", "a"]]
  spans = find(["ŋ", "g", "w", "a", "a", "ŋ"], known)
  expect spans.map(span => (span.start, span.end)) == [(0, 3), (3, 5), (5, 6)]
}
