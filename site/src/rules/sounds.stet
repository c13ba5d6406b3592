// Groups a word's letters into sounds, so that mb or ŋgw is never taken apart.

// The letters of one sound, from `start` up to but not including `end`.
pub data Span { start: Size, end: Size }

spec fn is_written_at(letters: [Text], start: Int, sound: [Text]) -> Bool {
  start + sound.size <= letters.size and letters[start..start + sound.size] == sound
}

// `known` has the letters of each sound that the language writes with several. Reading goes from
// left to right, and always takes the longest that fits.
pub fn find(letters: [Text], known: [List<Text>]) -> List<Span> {
  // Every letter is in exactly one sound.
  claim result.is_empty() == letters.is_empty()
  claim if not result.is_empty() {
    result[0].start == 0 and result[result.size - 1].end == letters.size
  }

  claim every i in 1..result.size { result[i].start == result[i - 1].end }
  claim every span in result { span.start < span.end <= letters.size }

  // No sound stops short of a known one that begins at the same letter.
  claim every span in result {
    every sound in known {
      if is_written_at(letters, span.start, sound) { span.start + sound.size <= span.end }
    }
  }

  // Letters are only ever joined into a known sound.
  claim every span in result {
    span.end == span.start + 1 or any sound in known { letters[span.start..span.end] == sound }
  }

  var spans = List<Span>(), start: Size = 0
  while start < letters.size {
    end = end_of_sound(letters, start, known)
    spans.push(Span { start, end })
    start = end
  }

  spans
}

fn end_of_sound(letters: [Text], start: Size, known: [List<Text>]) -> Size {
  require start < letters.size
  claim start < result <= letters.size
  claim every sound in known {
    if is_written_at(letters, start, sound) { start + sound.size <= result }
  }

  claim result == start + 1 or any sound in known { letters[start..result] == sound }

  var end: Size = start + 1
  for sound in known {
    if end - start < sound.size <= letters.size - start
        and letters[start..start + sound.size] == sound {
      end = start + sound.size
    }
  }

  end
}

test "the longest known sound wins, whatever the order of the list" {
  known: List<List<Text>> = [["ŋ", "g"], ["ŋ", "g", "w"], ["g", "w"], ["a", "a"]]
  spans = find(["ŋ", "g", "w", "a", "a", "ŋ"], known)
  expect spans.map(span => (span.start, span.end)) == [(0, 3), (3, 5), (5, 6)]
}
