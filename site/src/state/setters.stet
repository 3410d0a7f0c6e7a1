// What she types or chooses about the truck that's shown, apart from its ticket.
import ../answers { Answers, Choice, Concern, Decision, Filled, Setting }
import ../form
import ../lines { Line }
import ../moisture { Basis }
import ../offer { Offer }
import ../pour
import ../review
import ../units { Number, Unit }
import ./desk
import ./saving

// Whatever she enters is about the ticket as it stands, so it ends a run of erasing.
fn change(edit_answers: fn(edit Answers)) {
  desk.change_shown(it => {
    it.load.erasing.end_run()
    pour.apply(edit it, either => edit_answers(edit either))
    review.drop_lapsed(edit it)
  })
}

pub fn set_setting(setting: Setting, typed: Str) {
  change(it => it.project.settings[setting] = typed)
  if desk.example is not none {
    saving.change_own(it => it.typed_in_example[setting] = typed)
  }
}

pub fn take_project_limits() { desk.change_shown(it => pour.use_project_limits(edit it)) }

pub fn set_counts_supplements(is_on: Bool) { change(it => it.project.counts_supplements = is_on) }

pub fn set_drum_water(typed: Str) { change(it => it.load.in_drum = typed) }

pub fn set_site_water(typed: Str) { change(it => it.load.on_site = typed) }

// Adds whole gallons or liters to the site's water, unless its field can't be read.
pub fn add_site_water(count: Int) {
  so_far = form.read_water(desk.given.load.on_site) else return
  set_site_water("{so_far + Number(count)}".without_trailing_zeros())
}

pub fn decide(decision: Decision?) {
  desk.change_shown(it => {
    it.load.decision = decision
    it.load.erasing.end_run()
  })
}

pub fn set_note(typed: Str) { desk.change_shown(it => it.load.note = typed) }

pub fn answer_another_truck() { change(it => it.load.identity.settle()) }

pub fn confirm_columns(is_on: Bool) { change(it => it.load.has_confirmed_columns = is_on) }

// None takes a confirmation back.
pub fn confirm(line: Line, concern: Concern?) {
  change(it => if concern is some(confirmed) {
    it.load.confirmed[line.key] = confirmed
  } else {
    _ = it.load.confirmed.swap_remove(line.key)
  })
}

pub fn choose(line: Line, choice: Choice) { change(it => lines.choose(edit it, line, choice)) }

pub fn set_unit(line: Line, unit: Unit) {
  change(it => it.project.units[line.entry.label_key()] = unit)
}

pub fn set_basis(basis: Basis) {
  heading = desk.reading.heading else ""
  change(it => it.project.bases[heading] = basis)
}

pub fn set_moisture(line: Line, typed: Str) {
  change(it => it.load.set_moisture(line.key, Filled { figure: typed }))
}

pub fn take_offer(line: Line, taken: Offer) {
  change(it => it.load.set_moisture(line.key, taken.filled()))
}

pub fn set_absorption(line: Line, typed: Str) {
  change(it => it.project.absorptions[line.entry.label_key()] = typed)
}
