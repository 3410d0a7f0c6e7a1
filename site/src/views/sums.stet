import icons { Icon }
import widgets/toasts
import ../state/desk
import ../working { Step }

action copy_report() {
  skip if running

  if await Clipboard.write(working.report(desk.checked, desk.given.load.ticket)) {
    toasts.show("The report was copied.", kind: :success)
  } else {
    toasts.show("This browser wouldn’t copy it. You can print the page instead.", kind: :error)
  }
}

pub view Sums() {
  <section class="panel" aria-labelledby="sums-title">
    <header>
      <h2 id="sums-title">"The sums"</h2>
      <button on.click={copy_report()}><Icon name={icons.clipboard_copy}/>"Copy report"</button>
      <button on.click={Window.print()}><Icon name={icons.printer}/>"Print"</button>
    </header>
    <div class="sums">
      <Steps title="Water" steps={working.water_steps(desk.checked)}/>
      <Steps title="Cement, and the ratio" steps={working.ratio_steps(desk.checked)}/>
      <Steps title="Allowance" steps={working.allowance_steps(desk.checked)}/>
    </div>
    <p class="note">
      "Figures are rounded only to be shown, so the last digits may not add up. "
      if desk.system == :us {
        "A gallon of water weighs 8.34 lb."
      } else {
        "A liter of water weighs 1 kg."
      }
    </p>
  </section>
}

view Steps(title: Str, steps: List<Step>) {
  <div>
    <h3>{title}</h3>
    if steps.is_empty() { <p class="note">"This can’t be worked out yet."</p> }
    <dl>
      for i, step in steps key i {
        <div class.result={step.is_result}><dt>{step.label}</dt><dd>{step.figure}</dd></div>
      }
    </dl>
  </div>
}
