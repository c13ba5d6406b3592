import widgets/tabs
import widgets/tooltips
import ./state/desk
import ./views/correspondences { Correspondences }
import ./views/judging { Judging }
import ./views/keys
import ./views/masthead { Masthead }
import ./views/navigation { Navigation }
import ./views/verdicts { Verdicts }
import ./views/witnesses { Witnesses }

view Page() {
  <div on.keydown={keys.press(event)}>
    <Masthead/>
    <main>
      <Navigation/>
      <tabs.Panel id="screens">
        match desk.screen {
          :judging => <Judging/>
          :correspondences => <Correspondences/>
          :verdicts => <Verdicts/>
        }
      </tabs.Panel>
    </main>
    if desk.inspected is some(inspected) { <Witnesses inspected={inspected}/> }
    <tooltips.Tooltips/>
  </div>
}
