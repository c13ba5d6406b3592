import widgets/tooltips
import ./state/desk
import ./views/judging { Judging }
import ./views/keys
import ./views/masthead { Masthead }
import ./views/witnesses { Witnesses }

view Page() {
  <div on.keydown={keys.press(event)}>
    <Masthead/>
    <main>
      <Judging/>
    </main>
    if desk.inspected is some(inspected) { <Witnesses inspected={inspected}/> }
    <tooltips.Tooltips/>
  </div>
}
