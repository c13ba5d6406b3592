// Two stems, one above the other, with the evidence for each column between them.
import icons { Icon }
import ../rules/alignment { Side }
import ../rules/assessment { Assessment, Column, Standing }
import ../rules/evidence { Stems }
import ../rules/lexicon { Entry }
import ../state/current
import ../state/desk
import ../state/screens

table word_for(standing: Standing) -> Literal {
  :regular      => "regular"
  :seen_once    => "seen"
  :unseen       => "new"
  :irregular(_) => "irregular"
}

pub view Aligned(left: Entry, right: Entry, assessed: Assessment) {
  <div class="aligned" class.long={assessed.columns.size > 5}>
    <div class="column words">
      <WordLabel language={current.left_name} entry={left}/>
      <WordLabel language={current.right_name} entry={right}/>
    </div>
    if not left.parts.prefix.is_empty() or not right.parts.prefix.is_empty() {
      <div class="column aside">
        <small>"Prefix"</small>
        <Prefix entry={left}/>
        <small class="between">"set aside"</small>
        <Prefix entry={right}/>
      </div>
    }
    for i, column in assessed.columns key i {
      <div class="column sounds {word_for(column.standing)}">
        <abbr title={column.shown.place.title}>{column.shown.place.code}</abbr>
        <Tile
          side={:left}
          entry={left}
          position={position_in(assessed.columns.map(it => it.shown.left), i)}
        />
        <Evidence column={column} judged={assessed.stems}/>
        <Tile
          side={:right}
          entry={right}
          position={position_in(assessed.columns.map(it => it.shown.right), i)}
        />
      </div>
    }
  </div>
}

// Where the sound in a row's column comes in its stem, or none for a gap.
fn position_in(row: [Text?], column: Size) -> Size? {
  if row[column] is none { none } else { row[..column].count(sound => sound is not none) }
}

view WordLabel(language: Str, entry: Entry) {
  <div class="word">
    <button
      class="plain"
      aria-label="Edit {entry.word.form} in {language}"
      data-tip="Correct this word or its prefix"
      on.click={desk.correct(entry.id)}
    >
      <Icon name={icons.pencil}/>
      <strong>{language}</strong>
    </button>
    <small>"‘{entry.word.meaning()}’"</small>
    if current.comparison.loans_and_compared_twins.has(entry.id) {
      <span class="badge warning">"loan"</span>
    }
  </div>
}

view Prefix(entry: Entry) {
  <span class="tile prefix">
    if not entry.parts.prefix.is_empty() { "{entry.parts.prefix}-" }
    if entry.parts.is_guessed { <small>"guessed"</small> }
  </span>
}

view Tile(side: Side, entry: Entry, position: Size?) {
  if position is some(at) and entry.parts.stem.get(at) is some(sound) {
    pick = desk.Pick { side, position: at }
    <button
      class="plain tile"
      aria-label="{sound.written}, sound {at + 1} in {current.name_of(entry.word.language)}"
      aria-pressed={desk.pick == some(pick)}
      on.click={desk.pick_sound(pick)}
    >
      {sound.written}
    </button>
  } else {
    <span class="tile gap">{alignment.nothing}</span>
  }
}

view Evidence(column: Column, judged: Stems) {
  <div class="between">
    if column.support == 0 {
      <span class="pill">{word_for(column.standing)}</span>
    } else {
      <button
        class="plain pill"
        aria-label="{column.shown.full_label()} is in {column.support.with_noun("other pair", "other pairs")}"
        on.click={screens.inspect(column.shown, judged: judged)}
      >
        <b>"{column.support}× "</b>
        {word_for(column.standing)}
      </button>
    }
  </div>
}
