import ../answers { Project, Setting }
import ../form
import ../state/desk
import ../state/moves
import ../state/setters
import ./number_field { NumberField }

const tolerances: List<(Setting, Text)> = [
  (:cement_tolerance, "Cement"),
  (:aggregate_tolerance, "Aggregate"),
  (:water_tolerance, "Water"),
  (:admixture_tolerance, "Admixture"),
]

pub view LimitsForm() {
  <section class="panel" id="limits" aria-labelledby="limits-title">
    <header>
      <h2 id="limits-title">"Project limits"</h2>
      if desk.example is none {
        is_new = desk.given.project == (Project {}) and desk.given.project_to_come() == (Project {})
        <button disabled={is_new} on.click={moves.start_project()}>"New project"</button>
      }
    </header>
    <div class="fields two">
      <SettingField setting={:max_ratio} label={Setting.max_ratio.label} unit="by weight"/>
      <SettingField setting={:admixture_water} label={Setting.admixture_water.label} unit="%"/>
    </div>
    <label>
      <input
        type="checkbox"
        checked={desk.given.project.counts_supplements}
        on.change={setters.set_counts_supplements(checked)}
      />
      "Count fly ash and slag as cement"
    </label>
    <fieldset>
      <legend>"How far each may be from its target"</legend>
      <div class="fields four">
        for (setting, label) in tolerances key setting.name {
          <SettingField setting={setting} label={label} unit="± %"/>
        }
      </div>
    </fieldset>
    <p class="note">
      "The percentages start at common values. Check them against the specification."
    </p>
  </section>
}

view SettingField(setting: Setting, label: Str, unit: Str) {
  live typed = desk.given.project.typed(setting)

  // The ratio starts blank, which isn't a mistake.
  live is_fine = form.is_readable(desk.given.project, setting) or @typed == setting.usual

  <NumberField
    label={label}
    full_label={setting.label}
    unit={unit}
    hint={if setting == :max_ratio { "From the specification" } else { "" }}
    typed={@typed}
    problem={if @is_fine { none } else { setting.advice }}
    on.enter={setters.set_setting(setting, value)}
  />
}
