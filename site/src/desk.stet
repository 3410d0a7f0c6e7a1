// The page's state. Everything that's shown is worked out from `given`.
import ./answers { Answers, Setting }
import ./form
import ./review
import ./ticket
import ./units { Number }

pub var given = Answers {}

live text = @given.load.ticket
pub live is_too_long = @text.size > ticket.max_size
pub live pasted = ticket.read(if @is_too_long { "" } else { @text })
pub live has_ticket = not @pasted.entries.is_empty()
pub live checked = review.of(@pasted, @given)
pub live system = @checked.context.system

fn change(edit_answers: fn(edit Answers)) { edit_answers(edit @given) }

pub fn set_ticket(typed: Str) { change(it => it.load.ticket = typed) }

pub fn set_setting(setting: Setting, typed: Str) {
  change(it => it.project.settings[setting] = typed)
}

pub fn set_counts_supplements(is_on: Bool) { change(it => it.project.counts_supplements = is_on) }

pub fn set_drum_water(typed: Str) { change(it => it.load.in_drum = typed) }

pub fn set_site_water(typed: Str) { change(it => it.load.on_site = typed) }

// Adds whole gallons or liters to the site's water, unless its field can't be read.
pub fn add_site_water(count: Int) {
  so_far = form.read_water(@given.load.on_site) else return
  set_site_water("{so_far + Number(count)}".without_trailing_zeros())
}
