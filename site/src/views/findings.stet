// The panel that says how far the figures go, where they disagree and what to measure next.
import icons { Icon }
import ../rules/mismatch { Mismatch }
import ../rules/plan { Measurement }
import ../rules/study { Status, Study }
import ../state/delete_keys
import ../wording { contradiction_title, gap_title, listed, mismatch_text, range_text }
import ./accuracy_field { DiagramAccuracy }
import ./amount_field { AmountField }
import ./inspector { Inspector }
import ./ledger { Ledger }
import ./poster { Preview }
import ./totals { Totals }

pub view Findings(study: Study) {
  <aside
    class="findings"
    aria-label="Findings"
    tabindex="-1"
    on.keydown={delete_keys.stop_at_side_panel(event)}
  >
    <Summary study={study}/>
    <Inspector study={study}/>
    for dead_end in study.dead_ends() {
      side = if dead_end.missing == :enters { "in" } else { "out" }
      <p class="dead-end">
        "{study.diagram.place(dead_end.id).name} has no way {side} yet, so nothing can pass through it."
      </p>
    }
    for found in study.solution.contradictions key found.group[0] {
      <Disagreement study={study} found={found}/>
    }
    for gap in study.solution.gaps key gap.group[0] { <Gap study={study} gap={gap}/> }
    if not study.plan.is_empty() { <Plan study={study}/> }
    <Preview study={study}/>
    <Totals study={study} kind={:source} verb="comes in"/>
    <Totals study={study} kind={:destination} verb="goes out"/>
  </aside>
}

fn headline(study: Study) -> Text {
  contradictions = study.solution.contradictions.size
  if study.findings.is_empty() { return "No flows yet" }
  if contradictions > 0 {
    return contradictions.with_noun("contradiction", "contradictions")
  }

  if not study.dead_ends().is_empty() { return "The drawing isn't finished" }
  if study.plan.is_empty() { return "Every flow is known" }
  known = study.count(:typed) + study.count(:deduced)
  "{known} of {study.findings.size.with_noun("flow", "flows")} known"
}

view Summary(study: Study) {
  live statuses = Status.all.filter(status => study.count(status) > 0)

  <section class="summary">
    <h2 aria-live="polite">{headline(study)}</h2>
    if study.findings.is_empty() {
      <p class="muted">
        "Join two places, and type the amounts that you know. Whatever enters a junction must leave it, so the rest may follow."
      </p>
    } else {
      <div class="meter" aria-hidden="true">
        for status in @statuses {
          <span class={status.name} style.flex-grow={study.count(status)}></span>
        }
      </div>
      <ul class="counts">
        for status in @statuses {
          <li class="swatch {status.name}">"{study.count(status)} {status.label.lower_ascii()}"</li>
        }
      </ul>
    }
    <DiagramAccuracy diagram={study.diagram}/>
  </section>
}

view Disagreement(study: Study, found: Mismatch) {
  <section class="disagreement">
    <h3><Icon name={icons.triangle_alert}/>{contradiction_title(study.diagram, found)}</h3>
    <p>{mismatch_text(study, found)}</p>
    <Ledger study={study} places={found.group}/>
    <small>"Either one of these figures is wrong, or a flow hasn't been drawn."</small>
    if study.diagram.accuracy == 0 and not study.diagram.has_accuracies() {
      <small class="advice">
        "Real meters never agree exactly. If that's all this is, set their accuracy above."
      </small>
    }
  </section>
}

view Gap(study: Study, gap: Mismatch) {
  <section class="gap">
    <h3><Icon name={icons.equal_approximately}/>{gap_title(study.diagram, gap)}</h3>
    <p>{mismatch_text(study, gap)}</p>
    <details>
      <summary>"Show the figures"</summary>
      <Ledger study={study} places={gap.group}/>
    </details>
  </section>
}

view Plan(study: Study) {
  live rest = if study.count(:on_hold) > 0 { "all that isn't on hold" } else { "the rest" }

  <section class="plan">
    <h3><Icon name={icons.gauge}/>"Measure next"</h3>
    <p class="muted">
      readings = study.plan.size.with_noun("more reading", "more readings")
      if study.solution.gaps.is_empty() {
        "{readings} would settle {@rest}."
      } else {
        "{readings} should settle {@rest}, though with a metering gap it may take more or fewer."
      }
    </p>
    <ol>
      for i, step in study.plan key study.findings[step.flow].route {
        <PlanStep study={study} step={step} number={i + 1}/>
      }
    </ol>
  </section>
}

view PlanStep(study: Study, step: Measurement, number: Int) {
  live finding = study.findings[step.flow]
  live settled = listed(step.settles.map(flow => copy study.findings[flow].label))

  <li>
    <span class="step" aria-hidden="true">{number}</span>
    <div>
      <strong>{@finding.label}</strong>
      if @finding.figure is :open(bounds) { <small>"Could be {range_text(bounds)}."</small> }
      if not step.settles.is_empty() {
        <small>
          if number == 1 {
            "Also settles {@settled}."
          } else {
            "With those above, settles {@settled}."
          }
        </small>
      }
    </div>
    <AmountField finding={@finding} purpose="Reading"/>
  </li>
}
