import icons { Icon }
import ../show
import ../state/desk
import ../verdict { Verdict }
import ../wording

pub view VerdictCard() {
  live judgment = desk.checked.judgment

  if not desk.has_ticket {
    <section class="verdict waiting" id="verdict" aria-label="Verdict">
      <h2><Icon name={icons.truck}/>"Waiting for a ticket"</h2>
      <p>"Paste one, and every share of its water is traced into the bucket."</p>
    </section>
    return
  }

  <section class="verdict" id="verdict" data-verdict={@judgment.verdict} aria-label="Verdict">
    <div role="status">
      <h2><VerdictIcon outcome={@judgment.verdict}/>{wording.headline(@judgment.verdict)}</h2>
      <ul class="findings">
        for i, sentence in wording.findings(desk.checked) key i { <li>{sentence}</li> }
      </ul>
    </div>
    <dl class="figures">
      <div>
        <dt>
          if @judgment.verdict == :undecided { "Ratio so far" } else { "Water ÷ cement" }
        </dt>
        <dd id="ratio">{show.ratio(@judgment.account) else "–"}</dd>
      </div>
      <div>
        <dt>"Limit"</dt>
        <dd id="limit">
          if desk.checked.limits.max_ratio is some(limit) { "{limit}" } else { "–" }
        </dd>
      </div>
      <div>
        <dt>
          if @judgment.allowance is some(:over_by(_)) { "Over by" } else { "Allowance left" }
        </dt>
        <dd id="allowance">
          match @judgment.allowance {
            some(:remaining(count))
              | some(:over_by(count)) => "{show.whole_units(count, desk.system)}"
            none => "–"
          }
        </dd>
      </div>
    </dl>
  </section>
}

pub view VerdictIcon(outcome: Verdict) {
  match outcome {
    :passes => <Icon name={icons.circle_check}/>
    :fails_limits => <Icon name={icons.octagon_x}/>
    :undecided => <Icon name={icons.triangle_alert}/>
  }
}
