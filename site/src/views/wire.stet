// A flow in the drawing: its line, and the field for its amount.
import ../layout/shapes { path_along }
import ../layout/wires { Wire }
import ../rules/study { Finding }
import ../state/camera
import ../state/selection
import ./amount_field { AmountField }

const thinnest = 2.0
const thickest = 26.0

pub view WireLine(finding: Finding, wire: Wire, largest: Int) {
  live path = path_along([wire.curve])
  live thickness =
    max(thickest * F64(finding.figure.units() else 0) / F64(max(largest, 1)), thinnest)
  live end = wire.curve.end

  <g
    role="presentation"
    class="wire {finding.status.name}"
    class.chosen={selection.chosen == some(:flow(finding.route))}
    on.click={selection.choose(:flow(finding.route))}
  >
    <path class="target" d={@path}/>
    <path class="line" d={@path} style.stroke-width="{@thickness}px"/>
    <path
      class="arrow"
      d="M 0,0 L -11,-6 L -11,6 Z"
      transform="translate({@end.x} {@end.y}) rotate({wire.curve.last_heading()})"
    />
  </g>
}

pub view WireField(finding: Finding, wire: Wire) {
  <div class="wire-field" style.left="{wire.field_at.x}px" style.top="{wire.field_at.y}px">
    <AmountField
      id="flow-{finding.route.from}-{finding.route.to}"
      finding={finding}
      on.focus={
        selection.choose(:flow(finding.route), by: :focus)
        camera.bring_into_view(wire.field_at)
      }
      on.click={selection.choose(:flow(finding.route))}
    />
    if finding.step is some(number) {
      <span class="step" data-tip="Suggested measurement">{number}</span>
    }
  </div>
}
