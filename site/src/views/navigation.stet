// The tabs, and the choice of two languages to compare.
import widgets/tabs { Tabs }
import ../state/commands
import ../state/current
import ../state/notebook { Sides }
import ../state/screens { Screen }
import ./practice { PracticeButtons }

fn count_for(screen: Screen) -> Int {
  match screen {
    :judging => current.comparison.queue.size
    :correspondences => current.counts.size
    :verdicts => current.comparison.ruled.size
    :sets => current.cognates.sets.size
    :words => current.words.size
  }
}

pub view Navigation() {
  <div class="navigation">
    <Tabs
      id="screens"
      aria-label="Screens"
      items={Screen.all}
      selected={screens.showing}
      on.select={screens.go_to(value)}
    >
      view label(screen) { "{screen.title} " <small>"{count_for(screen)}"</small> }
    </Tabs>
    <SidesChoice/>
    <PracticeButtons/>
  </div>
}

fn key_of(sides: Sides) -> Text { "{sides.left} {sides.right}" }

view SidesChoice() {
  live possible = notebook.possible_sides(current.study)

  fn choose(key: Str) {
    commands.compare(@possible.first_where(sides => key_of(sides) == key) else return)
  }

  chosen = current.sides else return

  <label class="sides">
    <span class="wide-only">"Comparing"</span>
    <select aria-label="Comparing" value={key_of(chosen)} on.change={choose(value)}>
      for sides in @possible key key_of(sides) {
        <option value={key_of(sides)}>
          "{current.name_of(sides.left)} and {current.name_of(sides.right)}"
        </option>
      }
    </select>
  </label>
}
