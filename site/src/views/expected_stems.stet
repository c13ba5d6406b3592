// What each word of a pair leads the linguist to expect in the other language.
import ../rules/alignment { Side }
import ../rules/assessment
import ../rules/evidence { Stems }
import ../rules/expectations { Line }
import ../rules/lexicon { Entry }
import ../state/current
import ../state/screens

pub view ExpectedStems(left: Entry, right: Entry) {
  live lines = expectations.lines(left, right, current.comparison.table)

  <div class="expected">
    for line in @lines {
      <ExpectedStem line={line} judged={assessment.stems_of(left, right)}/>
    }
  </div>
}

fn name_on(side: Side) -> Text {
  if side == :left { current.left_name } else { current.right_name }
}

view ExpectedStem(line: Line, judged: Stems) {
  (source, target) = (name_on(line.from), name_on(line.from.other))

  <p>
    "From {source}, expect "
    for i, partner in line.partners key i {
      label = line.label(partner)
      if partner is some(shown) {
        <button
          class="plain partner"
          aria-label="{label}, expected from sound {i + 1} in {source}"
          on.click={screens.inspect(shown, judged: judged)}
        >
          {label}
        </button>
      } else {
        <span class="partner muted">{label}</span>
      }
      " "
    }
    "in {target}"
    if line.is_as_expected { " "<span class="badge success">"as expected"</span> }
  </p>
}
