// The ticket as it was pasted, with a margin that says what each line was taken for.
import icons { Icon }
import ../answers { Load }
import ../lines { Line }
import ../state/desk
import ../state/moves
import ./line_readings { LineReadings }
import ./pour_log { LogButton }

const least_rows = 9

pub view TicketBox() {
  var last_paste = ""
  live line_count = if desk.is_too_long { 0 } else { desk.given.load.ticket.count("\n") + 1 }

  <section class="panel" aria-labelledby="ticket-title">
    <header>
      <h2 id="ticket-title">
        "Batch ticket"
        if desk.example is not none { " " <span class="badge">"Made-up example"</span> }
      </h2>
      <LeaveButton/>
      <span class="to-log"><LogButton/></span>
    </header>
    <div class="paper">
      <ol class="margin" aria-hidden="true">
        for number in 1..=@line_count {
          <li><span class="line-number">"{number}"</span><Tag line={shown_on(number)}/></li>
        }
      </ol>
      <textarea
        id="ticket"
        aria-label="Ticket text"
        placeholder="Paste the ticket’s text here, with the line that names its columns."
        wrap="off"
        spellcheck="false"
        autocapitalize="off"
        rows={max(@line_count + 1, least_rows)}
        value={desk.given.load.ticket}
        on.paste={
          if moves.take_paste(event.text) {
            event.prevent_default()
          } else {
            @last_paste = event.text
          }
        }
        on.input={
          // Text that's dropped, or comes from a phone keyboard's clipboard, has no paste event.
          moves.set_ticket(value, if @last_paste.is_empty() { event.text } else { @last_paste })
          @last_paste = ""
        }
      ></textarea>
    </div>
    if desk.has_ticket { <LineReadings/> }
    if desk.is_too_long {
      <p class="alert danger" role="alert">"That’s too long to be one ticket. Paste just one."</p>
    }
  </section>
}

view LeaveButton() {
  if desk.example is none {
    <button
      disabled={desk.given.load == (Load {})}
      on.click={
        moves.start_next_truck()
        Window.focus("ticket")
      }
    >
      <Icon name={icons.truck}/>"Next truck"
    </button>
  } else {
    <button
      class="primary"
      on.click={
        desk.leave_example()
        Window.focus("ticket")
      }
    >
      <Icon name={icons.clipboard_paste}/>
      if desk.has_own_ticket { "Back to my ticket" } else { "Use my own ticket" }
    </button>
  }
}

// A footer can have several entries on one line, and the margin has room for the one that matters.
fn shown_on(number: Int) -> Line? {
  on_line = desk.checked.lines.filter(line => line.entry.line == number)
  on_line.first_where(line => line.is_unrecognized())
    else on_line.first_where(line => line.status != :set_aside)
    else on_line.first()
}

view Tag(line: Line?) {
  shown = line else return

  match shown.status {
    :counted(item) => <span class="tag" data-kind={item.kind}>{item.kind.short_label}</span>
    :unrecognized(_) => <span class="tag unknown">"Unknown"</span>
    :set_aside if shown.entry.role == :heading => <span class="tag quiet">"Columns"</span>
    :set_aside if shown.entry.role == :ingredient => <span class="tag quiet">"Left out"</span>
    :set_aside => {}
  }
}
