// The chart's own tab, and the small copy of it that stands beside the other tabs.
import icons { Icon }
import extra/zoomable { Zoomable }
import ../rules/study { Study }
import ../state/filing
import ../state/stage
import ./chart { Chart, Thumbnail }

pub view Poster(study: Study) {
  if study.findings.is_empty() {
    <p class="empty">"The chart appears once the drawing has a flow."</p>
  } else {
    <div class="poster">
      <Zoomable label="Ribbons" fills={true}><Chart study={study}/></Zoomable>
      <button class="download" on.click={filing.save_chart()}>
        <Icon name={icons.download}/>"Download SVG"
      </button>
    </div>
  }
}

pub view Preview(study: Study) {
  if stage.shown != :chart and not study.findings.is_empty() {
    <section>
      <button class="plain preview" on.click={stage.show(:chart)}>
        <Thumbnail study={study}/>
        <span>"See the chart"</span>
      </button>
    </section>
  }
}
