// Lists the day's trucks, and lets her go back to any of them.
import browser
import fields
import icons { Icon }
import extra/data_table
import ../log_entry { LogEntry }
import ../log_file
import ../state/desk
import ../state/moves
import ../state/saving
import ../verdict { Verdict }
import ../wording
import ./decision_form { Flag }
import ./verdict_card { VerdictIcon }

fn download() {
  Files.download(File([log_file.of(desk.entries)], "pour-log.csv", type: "text/csv"))
}

pub view PourLog() {
  <section
    class="panel"
    id="log"
    class.is-empty={desk.entries.is_empty()}
    tabindex="-1"
    aria-labelledby="log-title"
  >
    <header>
      <h2 id="log-title">"Pour log"</h2>
      <button disabled={desk.entries.is_empty()} on.click={download()}>
        <Icon name={icons.download}/>"Download log"
      </button>
      // With a ticket, the sums have this button.
      if not desk.has_ticket and not desk.entries.is_empty() {
        <button on.click={Window.print()}><Icon name={icons.printer}/>"Print"</button>
      }
      <button disabled={desk.entries.is_empty()} on.click={moves.start_pour()}>"New pour"</button>
    </header>
    if saving.has_failed {
      <p class="alert danger" role="alert">
        "This browser can’t save the log, so your latest work will be lost when the page is closed or reloaded. "
        "Download the log now."
      </p>
    }
    if saving.is_log_unreadable {
      <p class="alert danger" role="alert">"The log that this browser had saved can’t be read."</p>
    }
    if desk.entries.is_empty() {
      <p class="note">"Each of your trucks is listed here once you’ve pasted its ticket."</p>
    } else {
      <Totals/>
      <Entries/>
    }
  </section>
}

const past_the_end = 100_000_000

// The log is at the foot of the page, so that it pushes nothing down. This goes to its latest
// trucks.
pub view LogButton() {
  if desk.entries.is_empty() { return }
  <button
    aria-label="Log of {desk.entries.size.with_noun("truck", "trucks")}"
    on.click={
      Window.scroll_to("log")
      Window.scroll("log-entries", 0, past_the_end)
    }
  >
    <Icon name={icons.list}/>"Log"
  </button>
}

view Totals() {
  live summary = log_entry.summary_of(desk.entries)

  <dl class="totals">
    <div><dt>{wording.headline(:passes)}</dt><dd>"{@summary.within}"</dd></div>
    <div><dt>{wording.headline(:fails_limits)}</dt><dd>"{@summary.outside}"</dd></div>
    <div><dt>{wording.headline(:undecided)}</dt><dd>"{@summary.undecided}"</dd></div>
    <div><dt>"Highest ratio"</dt><dd>{log_entry.ratio_text(@summary.highest_ratio)}</dd></div>
  </dl>
  if @summary.flagged > 0 {
    <p class="flagged"><Flag/>": {@summary.flagged.with_noun("truck", "trucks")}"</p>
  }
}

// Every truck is drawn, so that every truck is printed.
const one_page = data_table.Query { page_size: 0xffff_ffff }

// The table only has the trucks' places, and each row looks up its entry. So a keystroke draws one
// row.
data Listed { place: Int }

Listed is fields.Fields

fn column(field: Str, label: Str, numeric: Bool = false) -> data_table.Column {
  data_table.column(field, label, sortable: false, numeric: numeric, has_data: false)
}

view Entries() {
  live rows = desk.entries.map(entry => Listed { place: entry.place })
  live columns = [
    column("name", "Ticket"),
    column("verdict", "Verdict"),
    column("ratio", "Ratio", numeric: true),
    column("limit", "Limit", numeric: true),
    column("added", "Added on site", numeric: true),
    column("allowance", "Allowance", numeric: true),
    column("remarks", "Remarks"),
    column("decision", "Decision"),
    column("note", "Note"),
    data_table.actions_column("Remove"),
  ]
  live table = data_table.table(@rows, row => "{row.place}", @columns, query: one_page)

  <data_table.Table table={@table} label="Pour log" cards={false} id="log-entries">
    view row(index, row) {
      entry = desk.entry_of(row.record.place) else return
      is_open = desk.open_place == entry.place
      <data_table.TableRow table={@table} index={index} row={row}>
        view cell(_, field) { <Cell entry={entry} field={field} is_open={is_open}/> }
      </data_table.TableRow>
    }
  </data_table.Table>
}

view Cell(entry: LogEntry, field: Str, is_open: Bool) {
  match field {
    "name" => <OpenButton place={entry.place} name={entry.name} is_open={is_open}/>
    "verdict" => <VerdictBadge outcome={entry.verdict}/>
    "ratio" => "{log_entry.ratio_text(entry.ratio)}"
    "limit" => "{entry.limit_text()}"
    "added" => "{entry.added_text()}"
    "allowance" => "{entry.allowance_text()}"
    "remarks" => "{entry.remarks.join(" ")}"
    "decision" => if entry.is_flagged() { <Flag/> } else { "{entry.decision_text()}" }
    "note" => "{entry.note}"
    else => <RemoveButton place={entry.place} name={entry.name}/>
  }
}

view OpenButton(place: Int, name: Str, is_open: Bool) {
  <button
    class="link row-link"
    aria-label="Open {name}"
    aria-current={is_open}
    on.click={
      moves.open_truck(place)
      Window.scroll_to("verdict")
    }
  >
    {name}
  </button>
}

view RemoveButton(place: Int, name: Str) {
  <button
    class="ghost icon remove"
    aria-label="Remove {name}"
    title="Remove"
    on.click={moves.remove_truck(place, name)}
  >
    <Icon name={icons.trash_2}/>
  </button>
}

view VerdictBadge(outcome: Verdict) {
  <span class="verdict-badge" data-verdict={outcome}>
    <VerdictIcon outcome={outcome}/>{wording.headline(outcome)}
  </span>
}
