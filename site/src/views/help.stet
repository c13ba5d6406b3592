// Explains the method, the colours and the keys.
import widgets/dialog
import widgets/shortcuts
import ./keys

pub view Help(on.close) {
  <dialog.Dialog class="roomy" aria-label="How it works" on.close={on.close()}>
    <div class="stack">
      <h2 tabindex="-1" autofocus>"How it works"</h2>
      <p>
        "Words inherited from one ancestor needn't look alike, but they differ in the same way every time. If one language has t wherever the other has l, then taka and lag may be closer kin than two words that match, since those may have been borrowed after the change."
      </p>
      <p>
        "Each pair that you rule related is counted in the table, apart for the first consonant (C1), the first vowel (V1) and the later ones (C2, V2). Prefixes and tones are set aside. Pairs have as many roots as they have different stems, in whichever language they have fewer. Each column of a pair is then one of these."
      </p>
      <dl class="standings">
        <dt><span class="badge success">"regular"</span></dt>
        <dd>"Other accepted pairs show it, with two or more roots."</dd>
        <dt><span class="badge primary">"seen"</span></dt>
        <dd>"One root does, which may be chance."</dd>
        <dt><span class="badge">"new"</span></dt>
        <dd>"None does yet, so it's scored by how alike the sounds are."</dd>
        <dt><span class="badge danger">"irregular"</span></dt>
        <dd>
          "One of its sounds has another partner there, by three roots to none or six to one."
        </dd>
      </dl>
      <p>
        "The fit averages the columns, with consonants counting most. It orders the queue, and isn't a probability. Words with different meanings are proposed once every sound is regular. A verdict comes back if a pair that you accepted turns irregular, or one that you rejected turns regular."
      </p>
      <p>
        "Under the alignment is the stem that each word leads you to expect in the other language. A sound is given the partner that it has at its place by the most roots, or ∅ if that's its loss. It gets ? if that partner has fewer than two roots, or another has as many."
      </p>
      <p>
        "Words that a chain of related verdicts connects are a set, across all your languages. Two words of one set are implied to be related, and come early in the queue, but they teach the table nothing until you accept them. An unrelated verdict within a set is a conflict, which is marked under Sets until you change a verdict."
      </p>
      <p>
        "A pair is never evidence for itself, and a borrowed word is never evidence at all. Click any count to see the pairs behind it."
      </p>
      <shortcuts.Sheet class="keys" commands={keys.all}/>
      <footer><button on.click={on.close()}>"Close"</button></footer>
    </div>
  </dialog.Dialog>
}
