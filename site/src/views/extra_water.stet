// The water that the plant never knew about.
import ../form
import ../ingredient { Kind }
import ../show
import ../state/desk
import ../state/setters
import ./number_field { NumberField }

pub view ExtraWater() {
  live load = desk.given.load
  live unit = desk.system.water_unit().symbol

  <section class="extra" aria-labelledby="extra-title">
    <h2 id="extra-title">"Water that isn’t on the ticket"</h2>
    <div class="entries">
      <WaterField
        label={form.drum_label}
        typed={@load.in_drum}
        on.enter={setters.set_drum_water(value)}
      />
      <WaterField
        label={form.site_label}
        typed={@load.on_site}
        on.enter={setters.set_site_water(value)}
      />
      <div class="steps">
        for count in [1, 5] {
          <button
            aria-label="Add {count} {@unit} on site"
            disabled={form.read_water(@load.on_site) is none}
            on.click={setters.add_site_water(count)}
          >
            "+{count}"
          </button>
        }
      </div>
    </div>
    <AlreadyCounted kind={:drum_water} place="left in the drum"/>
    <AlreadyCounted kind={:added_water} place="added later"/>
  </section>
}

view WaterField(label: Str, typed: Text, on.enter: Text) {
  <NumberField
    label={label}
    unit={desk.system.water_unit().symbol}
    hint="0"
    typed={typed}
    problem={if form.read_water(typed) is none { "Enter 0 or more." } else { none }}
    on.enter={on.enter(value)}
  />
}

// This warns her off typing in the same water again.
view AlreadyCounted(kind: Kind, place: Str) {
  mass = desk.checked.items.filter(item => item.kind == kind).sum(item => item.mass())

  if mass > 0 {
    <p class="note">"The ticket’s {show.water(mass, desk.system)} {place} is already counted."</p>
  }
}
