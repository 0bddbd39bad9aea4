// The table of where the water is.
import fields
import extra/data_table
import ../rules/glove { Glove }
import ../rules/mold
import ../state/workshop
import ../world/forecast

pub data Gauge { number: Int, name: Text, gives_at: Text, water: Int, percent: Int }
pub Gauge is fields.Fields

fn gives_at_of(glove: Glove, part: mold.Part) -> Text {
  match part {
    :palm => "never"
    :finger(finger) if glove.finger(finger).is_banded => "sealed"
    :finger(finger) => forecast.gives_at_text(glove, finger)
  }
}

fn gauges_of(glove: Glove) -> List<Gauge> {
  mold.parts.map(part => {
    chamber = glove.chamber(part)
    Gauge {
      number: part.number(),
      name: part.label().cut(' ').0,
      gives_at: gives_at_of(glove, part),
      water: chamber.water,
      percent: 100 * chamber.water / max(glove.water(), 1),
    }
  })
}

pub view Gauges() {
  live rows = workshop.toy.map(toy => gauges_of(toy.glove)) else []
  live columns = [
    data_table.column("name", "Part", sortable: false, cell_class: "name"),
    data_table.column("gives_at", "Gives at", sortable: false, cell_class: "gives-at"),
    data_table.column("water", "Drops", sortable: false, numeric: true),
    data_table.column("actions", "Try", sortable: false, has_data: false),
  ]
  live table = data_table.table(@rows, row => row.name, @columns, is_paged: false)

  <data_table.Table
    table={@table}
    label="Where the water is"
    cards={false}
    class="panel-table gauges"
  >
    view cell(row, field) {
      match field {
        "name" => "{row.name}"
        "gives_at" => "{row.gives_at}"
        "water" => <div class="share" style.background-size="{row.percent}% 100%">
          {row.water.with_commas()}
        </div>
        else => <PartButtons part={mold.parts[row.number]}/>
      }
    }
  </data_table.Table>
  <small class="muted">"The finger with the lowest figure goes first."</small>
}

view PartButtons(part: mold.Part) {
  <button
    class="small"
    aria-label="Squeeze the {part.label()}"
    on.click={workshop.squeeze_for_a_while(part)}
  >
    "Squeeze"
  </button>
  if part is :finger(finger) { <BandButton finger={finger}/> }
}

pub view BandButton(finger: mold.Finger) {
  claim before workshop.set_band(changed, _) { changed == finger }

  <button
    class="small band"
    aria-label="Band the {finger.label}"
    aria-pressed={workshop.is_banded(finger)}
    on.click={workshop.set_band(finger, not workshop.is_banded(finger))}
  >
    "Band"
  </button>
}
