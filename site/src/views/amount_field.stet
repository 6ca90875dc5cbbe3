// The field for a flow's amount. It only ever holds what was typed. A deduced amount is just its
// placeholder, so it can be typed over, and can't become a typed one by accident.
import widgets/toasts
import ../rules/amount { read_amount }
import ../rules/study { Finding }
import ../state/work
import ../wording { figure_text }

pub view AmountField(finding: Finding, purpose: Str = "Amount", ...input) {
  var escapes = 0
  live shown = figure_text(finding.figure)
  live is_typed = finding.figure is :typed(_)

  fn enter(text: Str) {
    typed = read_amount(text) catch mistake {
      return toasts.show("“{text}” wasn't entered. {mistake.message}", kind: :error, duration: 8s)
    }

    work.change(diagram => diagram.type_amount(finding.route, typed))
  }

  // A new key replaces the field, which drops a half-typed entry.
  <input
    key={@escapes}
    class="amount {finding.status.name}"
    inputmode="decimal"
    autocomplete="off"
    aria-label="{purpose} of {finding.label}"
    style.--letters={@shown.size}
    value={if @is_typed { @shown } else { "" }}
    placeholder={if @is_typed { "" } else { @shown }}
    on.change={enter(value)}
    on.keydown.escape={@escapes += 1}
    ...
  />
}
