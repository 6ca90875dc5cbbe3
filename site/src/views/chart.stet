// The chart of ribbons. Its look is in attributes, so that a saved copy needs no style sheet.
import unicode
import ../layout/sankey { Bar, Ribbon, Sankey, bar_width, letter_width }
import ../rules/diagram { Kind, PlaceId }
import ../rules/study { Finding, Study }
import ../state/selection
import ../wording { figure_text, range_text, standing_text, total_text }

const colors: List<Literal> = [
  "#2f8fd0", "#27a7b8", "#5f7fe0", "#e0a030", "#45ad7c", "#9a78dc", "#c9803f", "#8aa63c",
]

const slate: Literal = "#64748b"
const alarm: Literal = "#e0443e"
const least_margin = 138.0
const heading_height = 52.0
const space_above_key = 44.0
const space_below_key = 8.0

fn color_of(id: PlaceId) -> Literal { colors[(id - 1) % colors.size] }

table anchor_for(kind: Kind) -> Literal {
  :source      => "end"
  :junction    => "middle"
  :destination => "start"
}

// Capitals are about a quarter wider than other letters.
fn width_of(text: Str) -> F64 {
  capitals = text.chars.list().count(unicode.is_upper)
  letter_width * (F64(unicode.display_width(text)) + 0.25 * F64(capitals))
}

// A pale ribbon is for an unknown flow that's sure to carry something.
fn is_pale(finding: Finding) -> Bool {
  finding.status == :unknown and finding.figure.width() is not none
}

fn label_of(finding: Finding) -> Text {
  if is_pale(finding) and finding.figure is :open(range) {
    range_text(range)
  } else {
    figure_text(finding.figure)
  }
}

// The room that the places' names and totals need, to the left and the right of the ribbons.
fn margins_for(study: Study, chart: Sankey) -> (F64, F64) {
  var left = least_margin, right = least_margin
  for bar in chart.bars {
    place = study.diagram.place(bar.id)
    width = max(width_of(place.name), width_of(total_text(study, bar.id)))
    reach = 36.0 + if place.kind == :junction { width / 2.0 } else { width }
    if place.kind != :destination { left = max(left, reach - bar.corner.x) }
    if place.kind != :source {
      right = max(right, bar.corner.x + bar_width + reach - chart.width)
    }
  }

  (left, right)
}

pub view Chart(study: Study) {
  live label_widths = study.findings.map(it => letter_width * F64(label_of(it).size + 1))
  live chart = Sankey(study, @label_widths)
  live margins = margins_for(study, @chart)
  live heading_width = 58.0 + 1.4 * width_of(study.diagram.title) + width_of(study.diagram.unit)
  live width = max(@margins.0 + @chart.width + @margins.1, max(@heading_width, 640.0))
  live notes = Note.all.filter(note => note.is_needed(study))
  live key_top = heading_height + @chart.height + space_above_key
  live height = @key_top + key_height(@notes) + space_below_key

  <svg
    id="chart"
    viewBox="0 0 {@width} {@height}"
    role="img"
    aria-label="Chart of the flows, which the table also lists"
    font-family="system-ui, sans-serif"
    font-size="14"
    fill="currentColor"
  >
    <Hatching/>
    <rect class="paper" width={@width} height={@height} fill="white"/>
    <text x="24" y="36" font-size="20" font-weight="700">
      {study.diagram.title}
      <tspan dx="10" font-size="14" font-weight="400" fill-opacity="0.7">
        {study.diagram.unit}
      </tspan>
    </text>
    <g transform="translate({@margins.0} {heading_height})">
      for flow, finding in study.findings {
        // A press may enter a half-typed amount, which redraws the chart. With both pointer
        // handlers a ribbon holds on to the pointer, and so gets its click even if it has moved.
        <RibbonShape
          finding={finding}
          ribbon={@chart.ribbons[flow]}
          on.pointerdown={}
          on.pointermove={}
          on.click={selection.choose(:flow(finding.route))}
        />
      }
      <g
        class="lettering"
        stroke="white"
        stroke-width="3"
        stroke-linejoin="round"
        paint-order="stroke"
      >
        for bar in @chart.bars { <PlaceBar study={study} bar={bar}/> }
        for flow, finding in study.findings {
          <RibbonLabel finding={finding} ribbon={@chart.ribbons[flow]}/>
        }
      </g>
    </g>
    <Key top={@key_top} notes={@notes} has_disputes={study.count(:disputed) > 0}/>
  </svg>
}

// The ribbons alone, with no words.
pub view Thumbnail(study: Study) {
  live chart = Sankey(study, List.filled(study.findings.size, 0.0))

  <svg class="thumbnail" viewBox="0 0 {@chart.width} {@chart.height}" aria-hidden="true">
    <Hatching/>
    for flow, finding in study.findings {
      <RibbonShape finding={finding} ribbon={@chart.ribbons[flow]}/>
    }
    for bar in @chart.bars {
      <rect x={bar.corner.x} y={bar.corner.y} width={bar_width} height={bar.height} fill={slate}/>
    }
  </svg>
}

view Hatching() {
  <defs>
    <pattern
      id="hatching"
      width="7"
      height="7"
      patternUnits="userSpaceOnUse"
      patternTransform="rotate(45)"
    >
      <rect class="paper" width="2.5" height="7" fill="white" fill-opacity="0.7"/>
    </pattern>
  </defs>
}

view RibbonShape(finding: Finding, ribbon: Ribbon, ...g) {
  live color = if finding.status == :disputed { alarm } else { color_of(finding.route.from) }

  <g role="presentation" class="ribbon {finding.status.name}" ...>
    <title>"{finding.label}: {label_of(finding)}"</title>
    if is_pale(finding) {
      <PaleShape outline={ribbon.outline}/>
    } else if finding.figure.units() is none {
      <path d={ribbon.spine} fill="none" stroke={slate} stroke-width="1.5" stroke-dasharray="5 4"/>
    } else {
      <path class="outline" d={ribbon.outline} fill={@color} fill-opacity="0.5"/>
      if finding.status == :deduced {
        <path class="hatched" d={ribbon.outline} fill="url(#hatching)"/>
      }
      // A ribbon that's too thin to see still has to be followed.
      if ribbon.thickness < 0.6 {
        <path d={ribbon.spine} fill="none" stroke={@color} stroke-width="0.6"/>
      }
    }
  </g>
}

// It has the gray and the dashes of any unknown flow, so that it can't pass for a known one.
view PaleShape(outline: Str) {
  <path
    class="pale"
    d={outline}
    fill={slate}
    fill-opacity="0.12"
    stroke={slate}
    stroke-dasharray="5 4"
  />
}

view RibbonLabel(finding: Finding, ribbon: Ribbon) {
  <text
    class="ribbon-label"
    x={ribbon.label_at.x}
    y={ribbon.label_at.y + 4.5}
    text-anchor="middle"
    font-style={if finding.status == :deduced { "italic" } else { "normal" }}
  >
    {label_of(finding)}
  </text>
}

view PlaceBar(study: Study, bar: Bar) {
  live place = study.diagram.place(bar.id)
  live standing = study.standing(bar.id)
  live color = if @standing is :in_dispute {
    alarm
  } else if @place.kind == :destination {
    slate
  } else {
    color_of(bar.id)
  }

  (x, y) = match @place.kind {
    :source => (-8.0, bar.height / 2.0 - 3.0)
    :junction => (bar_width / 2.0, -21.0)
    :destination => (bar_width + 8.0, bar.height / 2.0 - 3.0)
  }

  <g
    class="bar"
    transform="translate({bar.corner.x} {bar.corner.y})"
    text-anchor={anchor_for(@place.kind)}
  >
    <rect width={bar_width} height={bar.height} fill={@color} stroke="none"/>
    <text x={x} y={y} font-weight="650">{@place.name}</text>
    <text
      x={x}
      y={y + 15.0}
      fill-opacity="0.75"
      font-style={if @standing is :deduced(_) { "italic" } else { "normal" }}
    >
      {standing_text(study, @standing)}
    </text>
  </g>
}

// The key is a row of swatches, and below that, each of these notes that the chart needs.
table Note    | height: F64 {
  pale_ribbon | 24.0
  gap         | 42.0
}

const swatches_height = 24.0

fn Note.is_needed(self, study: Study) -> Bool {
  match self {
    :pale_ribbon => study.findings.any(is_pale)
    :gap => not study.solution.gaps.is_empty()
  }
}

fn key_height(notes: [Note]) -> F64 { swatches_height + notes.sum(note => note.height) }

view Key(top: F64, notes: [Note], has_disputes: Bool) {
  <g font-size="13" transform="translate(24 {top})">
    <Swatches has_disputes={has_disputes}/>
    for i, note in notes key note {
      note_top = key_height(notes[..i])
      match note {
        :pale_ribbon => <PaleNote top={note_top}/>
        :gap => <GapNote top={note_top}/>
      }
    }
  </g>
}

view Swatches(has_disputes: Bool) {
  <rect width="30" height="14" fill={slate} fill-opacity="0.5"/>
  <text x="38" y="12">"Typed"</text>
  <rect x="104" width="30" height="14" fill={slate} fill-opacity="0.5"/>
  <rect x="104" width="30" height="14" fill="url(#hatching)"/>
  <text x="142" y="12" font-style="italic">"= Deduced"</text>
  <path d="M 242,7 h 30" stroke={slate} stroke-width="1.5" stroke-dasharray="5 4"/>
  <text x="280" y="12">"Unknown, not to scale"</text>
  if has_disputes {
    <rect x="452" width="30" height="14" fill={alarm} fill-opacity="0.5"/>
    <text x="490" y="12">"Disputed"</text>
  }
}

view PaleNote(top: F64) {
  <g transform="translate(0 {top})">
    <PaleShape outline="M 0,0 h 30 v 14 h -30 Z"/>
    <text x="38" y="12">
      "Unknown, drawn as wide as the least that it can be, and labelled with its range"
    </text>
  </g>
}

// It takes two lines, since one wouldn't fit the narrowest chart.
view GapNote(top: F64) {
  <text y={top + 12.0}>"A gap is a mismatch within the meters' accuracy."</text>
  <text y={top + 30.0}>"A shared gap counts once for its whole group of junctions."</text>
}
