// Lists what enters and leaves a group of places, so that a reader can check the sums.
import ../rules/amount { units_text }
import ../rules/group { Crossing }
import ../rules/network { Node }
import ../rules/study { Finding, Study }
import ./amount_field { AmountField }

pub view Ledger(study: Study, places: [Node]) {
  for way in Crossing.all {
    flows = study.flows_across(places, way)
    if flows.is_empty() { continue }
    <div class="ledger">
      <h4>
        if way == :enters { "In" } else { "Out" }
        <span>"{units_text(flows.sum(typed_units))} typed"</span>
      </h4>
      for finding in flows {
        <label><span>{finding.label}</span><AmountField finding={finding} purpose="Figure"/></label>
      }
    </div>
  }
}

fn typed_units(finding: Finding) -> Int {
  if finding.figure is :typed(units) { units } else { 0 }
}
