// Shows how far each ingredient was from its target, against its tolerance.
import fields
import extra/data_table
import ../ingredient { Ingredient }
import ../limits { Limits }
import ../show
import ../state/desk
import ../units { Percent }

// `hundredths` is the departure in hundredths of a percent, and is none if the target is absent
// or 0.
data Departure {
  id: Int,
  label: Text,
  target: Text,
  actual: Text,
  hundredths: Int?,
  tolerance: Percent?,
  is_off: Bool,
}

Departure is fields.Fields

fn departure_of(item: Ingredient, project: Limits) -> Departure {
  Departure {
    id: item.id,
    label: item.label,
    target: item.target.map(target => show.amount(target, item.unit)) else "–",
    actual: show.amount(item.actual, item.unit),
    hundredths: if item.target is some(target) {
      ingredient.departure(target, item.actual)
    } else {
      none
    },
    tolerance: item.kind.group.map(group => project.tolerance(group)),
    is_off: project.is_off_target(item),
  }
}

pub view Departures() {
  live rows = desk.checked.items.map(item => departure_of(item, desk.checked.limits))
  live columns = [
    data_table.column("label", "Ingredient"),
    data_table.column("target", "Target", sortable: false, numeric: true),
    data_table.column("actual", "Actual", sortable: false, numeric: true),
    data_table.column("hundredths", "Departure", numeric: true),
    data_table.column("tolerance", "Tolerance", sortable: false),
  ]
  live table = data_table.table(@rows, row => "{row.id}", @columns)

  <section class="panel" id="departures" aria-labelledby="departures-title">
    <h2 id="departures-title">"Departures from target"</h2>
    <data_table.Table
      table={@table}
      label="Departures from target"
      cards={false}
      empty="No ingredient has been counted."
    >
      view cell(row, field) {
        match field {
          "label" => <Name row={row}/>
          "hundredths" => <Figure row={row}/>
          "tolerance" => <Gauge row={row}/>
          else => "{@table.cell_text(row, field)}"
        }
      }
    </data_table.Table>
    if @table.page_count > 1 { <data_table.Footer table={@table}/> }
    <p class="note">
      "Departures are rounded away from zero, so one may differ slightly from the ticket’s."
    </p>
  </section>
}

// A phone has no room for the weights' own columns.
view Name(row: Departure) {
  <span class="ingredient">{row.label}</span>
  <small class="weights">
    {row.actual}
    if row.hundredths is not none { " of {row.target}" }
  </small>
}

view Figure(row: Departure) {
  <span class="departure" class.off={row.is_off}>
    if row.hundredths is some(hundredths) {
      "{show.departure(hundredths)}"
      if row.is_off { " out" }
    } else if row.is_off {
      "Unplanned"
    } else {
      "–"
    }
  </span>
}

// The middle half of the gauge is the tolerance, whatever its size.
view Gauge(row: Departure) {
  (some(hundredths), some(tolerance)) = (row.hundredths, row.tolerance) else return
  reach = F64(hundredths) / 100.0 / max(F64(tolerance), 0.001)

  <span class="tolerance">
    <span class="gauge" aria-hidden="true">
      <span
        class="needle"
        class.off={row.is_off}
        style.left="{50.0 + 25.0 * reach.clamp(-1.9, 1.9)}%"
      ></span>
    </span>
    "±{show.number(tolerance)}%"
  </span>
}
