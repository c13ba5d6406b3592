// What's shown while a study has fewer than two languages.
import icons { Icon }
import ../state/current
import ../state/saved
import ./pasting
import ./practice { PracticeButtons }

pub view Welcome() {
  <div class="notice card">
    <Icon name={icons.clipboard_paste}/>
    if saved.book.is_practising {
      <h2>"Too few languages are left"</h2>
    } else if current.languages.values().first() is some(only) {
      <h2>"{only.name} needs a partner"</h2>
      <p>"Paste a list from a second language, with some of the same meanings."</p>
    } else {
      <h2>"Bring your own words"</h2>
      <p>
        "Paste lists from two or more languages. They are saved in this browser, and never sent anywhere."
      </p>
    }
    if saved.book.is_practising {
      <PracticeButtons/>
    } else {
      <button class="primary" on.click={pasting.open()}>"Paste your lists"</button>
    }
  </div>
}
