// The whole table, as a drawing for each place and as rows.
import fields
import extra/data_table { DataTable, column }
import ../rules/stems { Place }
import ../rules/tallies { Tally }
import ../state/current
import ../state/screens
import ./forms { Forms }
import ./ribbons { Label, Ribbon }

pub view Correspondences() {
  // All four drawings have one scale, which shrinks as the pairs add up.
  live unit = min(6.0, 150.0 / F64(max(1, current.comparison.table.witnesses.size)))

  <div class="stack">
    if not current.counts.is_empty() {
      <div class="sheet">
        <div class="drawings">
          for place in Place.all { <PlaceDrawing place={place} unit={@unit}/> }
        </div>
        <p class="legend">
          "{current.left_name} is on the left and {current.right_name} on the right. A ribbon is as thick as its count, and green if it's regular. Click one for its pairs."
        </p>
      </div>
    }
    <div class="sheet"><Counts/></div>
  </div>
}

view PlaceDrawing(place: Place, unit: F64) {
  live drawing = ribbons.lay_out(current.counts.filter(tally => tally.shown.place == place), unit)

  <figure>
    <figcaption><b>{place.code}</b>" {place.title}"</figcaption>
    <svg
      viewBox="0 0 260 {@drawing.height + 1.0}"
      role="img"
      aria-label="{place.title}, drawn from the table below"
    >
      for ribbon in @drawing.ribbons key ribbon.tally.shown { <Band ribbon={ribbon}/> }
      for label in @drawing.left {
        <End label={label} bar_x={47} text_x={40} anchor="end"/>
      }
      for label in @drawing.right {
        <End label={label} bar_x={210} text_x={220} anchor="start"/>
      }
    </svg>
  </figure>
}

view End(label: Label, bar_x: Int, text_x: Int, anchor: Literal) {
  <rect
    x="{bar_x}"
    y="{label.middle - label.thickness / 2.0}"
    width="3"
    height="{label.thickness}"
  />
  <text x="{text_x}" y="{label.middle}" text-anchor={anchor}>{label.sound}</text>
}

// The keyboard reaches the same pairs through the table.
view Band(ribbon: Ribbon) {
  <path
    role="presentation"
    class.regular={ribbon.tally.is_regular()}
    d="M 50 {ribbon.left} C 130 {ribbon.left} 130 {ribbon.right} 210 {ribbon.right}"
    stroke-width="{ribbon.thickness}"
    on.click={screens.inspect(ribbon.tally.shown)}
  >
    <title>{ribbon.tally.description()}</title>
  </path>
}

pub data Row { position: Int, place: Text, left: Text, right: Text, count: Int, standing: Text }
pub Row is fields.Fields

pub live rows = List.filled_by(current.counts.size, i => row_for(current.counts[i], i))

fn row_for(tally: Tally, position: Int) -> Row {
  Row {
    position,
    place: "{tally.shown.place.code} {tally.shown.place.title}",
    left: tally.shown.left_label(),
    right: tally.shown.right_label(),
    count: tally.count,
    standing: if tally.is_regular() { "Regular" } else { "Seen once" },
  }
}

view Counts() {
  live columns = [
    column("place", "Place", filter: true, searchable: false),
    column("left", current.left_name, cell_class: "large"),
    column("right", current.right_name, cell_class: "large"),
    column("count", "Accepted pairs", searchable: false),
    column("standing", "Standing", filter: true, searchable: false),
    column("example", "For example", has_data: false),
  ]

  live table = data_table.table(@rows, row => "{row.position}", @columns)

  <DataTable
    table={@table}
    label="Correspondences"
    empty="Nothing yet. Rule a pair related, and its sounds are counted here."
  >
    view cell(row, field) {
      tally = current.counts.get(row.position) else return
      match field {
        "count" => <button
          class="link"
          aria-label={tally.description()}
          on.click={screens.inspect(tally.shown)}
        >
          {tally.amount()}
        </button>
        "standing" => <span class="badge" class.success={tally.is_regular()}>{row.standing}</span>
        "example" => if current.comparison.table.behind(tally.shown).first() is some(witness) {
          <span class="large"><Forms pair={witness.stems.pair}/></span>
        }
        else => "{@table.cell_text(row, field)}"
      }
    }
  </DataTable>
}
