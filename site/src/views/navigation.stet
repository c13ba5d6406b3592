// The tabs, and the choice of two languages to compare.
import widgets/tabs { Tabs }
import ../state/notebook { Sides }
import ../state/saved
import ../state/screens { Screen }
import ./practice { PracticeButtons }

fn count_for(screen: Screen) -> Int {
  match screen {
    :judging => saved.compared.queue.size
    :correspondences => saved.counts.size
    :verdicts => saved.compared.ruled.size
    :sets => saved.gathered.sets.size
    :words => saved.all_words.size
  }
}

pub view Navigation() {
  <div class="navigation">
    <Tabs
      id="screens"
      aria-label="Screens"
      items={Screen.all}
      selected={screens.showing}
      on.select={screens.go_to(value)}
    >
      view label(screen) { "{screen.title} " <small>"{count_for(screen)}"</small> }
    </Tabs>
    <SidesChoice/>
    <PracticeButtons/>
  </div>
}

fn key_of(sides: Sides) -> Text { "{sides.left} {sides.right}" }

view SidesChoice() {
  live possible = notebook.possible_sides(saved.current)

  fn choose(key: Str) {
    saved.compare(@possible.first_where(sides => key_of(sides) == key) else return)
  }

  chosen = saved.sides else return

  <label class="sides">
    <span class="wide-only">"Comparing"</span>
    <select aria-label="Comparing" value={key_of(chosen)} on.change={choose(value)}>
      for sides in @possible key key_of(sides) {
        <option value={key_of(sides)}>
          "{saved.name_of(sides.left)} and {saved.name_of(sides.right)}"
        </option>
      }
    </select>
  </label>
}
