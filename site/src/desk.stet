// The page's state. Everything that's shown is worked out from `given`.
import ./answers { Answers, Choice, Setting }
import ./form
import ./lines { Line }
import ./moisture { Basis }
import ./review
import ./ticket
import ./units { Number, Unit }

pub var given = Answers {}

live text = @given.load.ticket
pub live is_too_long = @text.size > ticket.max_size
pub live pasted = ticket.read(if @is_too_long { "" } else { @text })
pub live has_ticket = not @pasted.entries.is_empty()
pub live checked = review.of(@pasted, @given)
pub live system = @checked.context.system

fn change(edit_answers: fn(edit Answers)) { edit_answers(edit @given) }

pub fn set_ticket(typed: Str) { change(it => it.load.ticket = typed) }

pub fn set_setting(setting: Setting, typed: Str) {
  change(it => it.project.settings[setting] = typed)
}

pub fn set_counts_supplements(is_on: Bool) { change(it => it.project.counts_supplements = is_on) }

pub fn set_drum_water(typed: Str) { change(it => it.load.in_drum = typed) }

pub fn set_site_water(typed: Str) { change(it => it.load.on_site = typed) }

// Adds whole gallons or liters to the site's water, unless its field can't be read.
pub fn add_site_water(count: Int) {
  so_far = form.read_water(@given.load.on_site) else return
  set_site_water("{so_far + Number(count)}".without_trailing_zeros())
}

pub fn confirm_columns(is_on: Bool) { change(it => it.load.has_confirmed_columns = is_on) }

pub fn choose(line: Line, choice: Choice) { change(it => lines.choose(edit it, line, choice)) }

pub fn set_unit(line: Line, unit: Unit) {
  change(it => it.project.units[line.entry.label_key()] = unit)
}

pub fn set_basis(basis: Basis) {
  heading = @pasted.heading else ""
  change(it => it.project.bases[heading] = basis)
}

pub fn set_moisture(line: Line, typed: Str) { change(it => it.load.moistures[line.key] = typed) }

pub fn set_absorption(line: Line, typed: Str) {
  change(it => it.project.absorptions[line.entry.label_key()] = typed)
}
