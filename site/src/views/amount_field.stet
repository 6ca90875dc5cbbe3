// The field for a flow's amount. It only ever holds what was typed. A deduced amount is just its
// placeholder, so it can be typed over, and can't become a typed one by accident.
import ../rules/study { Finding }
import ../wording { figure_text }
import ./entry_field { EntryField }

pub view AmountField(finding: Finding, purpose: Str = "Amount", ...input) {
  live shown = figure_text(finding.figure)
  live is_typed = finding.figure is :typed(_)

  <EntryField
    key={finding.route}
    field={:amount(finding.route)}
    text={if @is_typed { @shown } else { "" }}
    class="amount {finding.status.name}"
    inputmode="decimal"
    autocomplete="off"
    aria-label="{purpose} of {finding.label}"
    style.--letters={@shown.size}
    placeholder={if @is_typed { "" } else { @shown }}
    ...
  />
}
