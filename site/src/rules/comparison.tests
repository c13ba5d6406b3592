import ./examples { comparison_of, from_csv_rows, from_spaced_rows, lexicon_of, row }

fn queue_of(made: Study) -> List<Text> {
  comparison_of(made).queue
    .map(found => "{made.words[found.pair.left].form} {made.words[found.pair.right].form}")
}

// Gives a verdict as the page does, and returns what it did.
fn rule(edit made: Study, pair: Pair, verdict: Verdict) -> Effect {
  before = comparison_of(made)
  found = before.find(pair) else panic("that pair isn't in the comparison")
  made.rule(pair, before.ruling_for(pair, verdict, found.assessment.links, lexicon_of(made)))
  Effect.between(before, comparison_of(made))
}

test "accepting pairs lifts a less obvious one over a lookalike" {
  var made =
    from_spaced_rows(["bow tak lag", "ear tuk lug", "cow pob pɔb", "ash tok log", "sky bi mu"])
  expect queue_of(made) == ["pob pɔb", "tak lag", "tuk lug", "tok log", "bi mu"]
  first = rule(edit made, row(0), :related)
  expect queue_of(made) == ["tuk lug", "tok log", "pob pɔb", "bi mu"]
  expect first.now_regular.is_empty()
  expect first.climbs == Map.of([(1, 1), (3, 1), (2, -2)], ((index, climb)) => (row(index), climb))
  second = rule(edit made, row(1), :related)
  expect second.now_regular.map(shown => shown.label()) == ["t : l", "k : g"]
  expect second.climbs.is_empty()
}

test "a relative with another meaning is proposed once its every sound is regular" {
  var made = from_spaced_rows([
    "bow taka lag related",
    "ear tuka lug related",
    "sun tama mi",
    "day bo lam",
    "fat mam mam related",
    "egg kuma kum",
  ])
  expect not queue_of(made).has("tama lam")
  effect = rule(edit made, row(5), :related)
  expect effect.proposed == [Pair { left: row(2).left, right: row(3).right }]
  expect queue_of(made)[0] == "tama lam"

  // A loan has no inherited relative to look for.
  _ = rule(edit made, row(2), :borrowed)
  expect not queue_of(made).has("tama lam")
}

test "a pair with different meanings waits behind a slightly worse one with the same" {
  made = from_spaced_rows([
    "bow tak lag related",
    "ear tuk lug related",
    "fat mam mam related",
    "egg kum kum related",
    "sun tam mi",
    "day bo lam",
    "ash tom lom",
  ])
  expect queue_of(made)[..2] == ["tom lom", "tam lam"]
  expect comparison_of(made).queue[..2].map(found => found.assessment.fit) == [82, 90]
}

test "of two pairs that fit equally well, the longer comes first" {
  expect queue_of(from_spaced_rows(["bow ta ta", "ear kubi kubi"])) == ["kubi kubi", "ta ta"]
}

test "a sound that only the right-hand language has is predicted too" {
  made = from_spaced_rows([
    "bow lag taka related",
    "ear lug tuka related",
    "eel gal kata related",
    "sun lul mi",
    "day bo tuta",
    "fat gul kuta related",
  ])
  expect queue_of(made)[0] == "lul tuta"
}

test "a verdict comes back when it turns irregular, and stays settled once it's given again" {
  var made =
    from_spaced_rows(["tea ti ti", "bow tak lag", "ear tuk lug", "ash tom lom", "sky bi mu"])
  for index in 0..3 {
    expect rule(edit made, row(index), :related).brought_back.is_empty()
  }

  expect rule(edit made, row(3), :related).brought_back == [row(0)]
  expect queue_of(made) == ["ti ti", "bi mu"]
  _ = rule(edit made, row(0), :related)
  expect queue_of(made) == ["bi mu"]
}

test "every word of one meaning is paired with every other, whatever its case" {
  made = from_spaced_rows(["Arm boko wo", "arm  koko mo"])
  expect queue_of(made).sorted() == ["boko mo", "boko wo", "koko mo", "koko wo"]
}

// So few sounds and meanings make the pairs overlap in every way.
type Form = tak | lag | tuk | lug | tam | lam | ta
type Meaning = bow | ear | ash
data Row { meaning: Meaning, left: Form, right: Form, verdict: Verdict? }
type Rows = List<Row> where it.size <= 10

test "giving a verdict never changes the pair's own assessment, or brings it back" (
  rows: Rows,
  verdict: Verdict,
) {
  set_time_limit(5m)
  made = from_spaced_rows(
    rows.map(it => "{it.meaning.name} {it.left.name} {it.right.name} {it.verdict?.name else ""}")
  )
  for before in comparison_of(made).queue {
    var changed = copy made
    _ = rule(edit changed, before.pair, verdict)
    comparison = comparison_of(changed)
    expect not comparison.queue.any(found => found.pair == before.pair)
    after = comparison.find(before.pair) else panic("a ruled pair is kept")
    if before.ruling is none { expect after.assessment == before.assessment }
  }
}

test "one root brings up no proposal and no second look" {
  made = from_spaced_rows([
    "tree mu-tak e-lag related", "medicine bu-tak o-lag related", "stick li-tak a-lag related",
    "fat mam mam related", "egg kum kum related", "sun tam mi", "day bo lam",
    "tea ti ti related", "ash tum lum unrelated",
  ])
  expect queue_of(made).sorted() == ["bo lam", "tam mi"]
}

test "implied pairs come after a second look and before the rest, by fit alone" {
  made = from_csv_rows(
    [
      "tea,-ti,-tii,", "bow,-tak,-lag,", "ear,-tuk,-lug,", "ash,-tom,-lom,", "fat,-mam,-mam,",
      "sky,-pob,-pɔb,-bun", "sun,-pem,,-pan", "day,,-pɛm,-pan",
    ],
    verdicts: [
      "-ti -tii related", "-tak -lag related", "-tuk -lug related", "-tom -lom related",
      "-pob -bun related", "-pɔb -bun related", "-pem -pan related", "-pɛm -pan related",
    ],
  )
  expect queue_of(made) == ["-ti -tii", "-pem -pɛm", "-pob -pɔb", "-mam -mam"]
  expect comparison_of(made).queue[1..].map(found => found.assessment.fit) == [60, 55, 69]
}
