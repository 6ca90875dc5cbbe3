// Shows the chosen flow or place in full.
import icons
import widgets/toasts
import ../reasons { reasons_for, verdict }
import ../rules/diagram { Kind, PlaceId, Route }
import ../rules/study { Study }
import ../state/selection
import ../state/work
import ../wording { gap_title, mismatch_text, with_unit }
import ./accuracy_field { OwnAccuracy }
import ./entry_field { EntryField }
import ./icon_button { IconButton }
import ./ledger { Ledger }
import ./merge_menu { MergeMenu }

pub view Inspector(study: Study) {
  match selection.chosen {
    some(:flow(route)) => <FlowDetails study={study} route={route}/>
    some(:place(id)) => <PlaceDetails key={id} study={study} id={id}/>
    none => {}
  }
}

view Details(title: Str, children: view()) {
  <section class="inspector">
    <header>
      <h3 id="details" tabindex="-1">{title}</h3>
      <IconButton label="Delete" icon={icons.trash_2} class="small" on.click={selection.delete()}/>
      <IconButton label="Close" icon={icons.x} class="small" on.click={selection.clear()}/>
    </header>
    children()
  </section>
}

view FlowDetails(study: Study, route: Route) {
  flow = study.findings.find_where(finding => finding.route == route) else return

  <Details title={study.findings[flow].label}>
    <p class="verdict {study.findings[flow].status.name}">{verdict(study, flow)}</p>
    for i, reason in reasons_for(study, flow) key i {
      <p>{reason.text}</p>
      <Ledger study={study} places={reason.group}/>
    }
    if study.findings[flow].status == :unknown {
      <label>
        <input
          type="checkbox"
          checked={study.diagram.flows.get(route)?.is_hard_to_measure == true}
          on.change={work.change(diagram => diagram.set_hard_to_measure(route, checked))}
        />
        "Hard to measure, so suggest others first"
      </label>
    }
    <label class="accuracy-line">
      <span>"Own accuracy, if its meter differs"</span>
      <OwnAccuracy diagram={study.diagram} route={route} purpose="Own accuracy"/>
    </label>
  </Details>
}

table verb_for(kind: Kind) -> Str {
  :source      => "supplies"
  :junction    => "passes on"
  :destination => "receives"
}

fn balance_text(study: Study, id: PlaceId) -> Text {
  match study.standing(id) {
    :in_dispute => "It's part of a contradiction."
    :in_gap(gap) => "{gap_title(study.diagram, gap)}. {mismatch_text(study, gap)}"
    :unknown => "Its total isn't known yet."
    :typed(total) | :deduced(total) =>
      "It {verb_for(study.diagram.place(id).kind)} {with_unit(study.diagram, total)}."
  }
}

fn set_kind(id: PlaceId, kind: Kind) {
  work.change(diagram => diagram.set_kind(id, kind)) catch refusal {
    toasts.show("{refusal.message} Delete those flows first.", kind: :warning)
  }
}

view PlaceDetails(study: Study, id: PlaceId) {
  place = study.diagram.places.get(id) else return

  <Details title={place.name}>
    <div class="pair">
      <label>
        "Name" <EntryField field={:name(id)} text={place.name} maxlength="40"/>
      </label>
      <label>
        "Kind"
        <select value={place.kind} on.change={set_kind(id, value)}>
          for kind in Kind.all { <option value={kind.name}>{kind.label}</option> }
        </select>
      </label>
    </div>
    if study.diagram.places.size > 1 { <MergeMenu diagram={study.diagram} id={id}/> }
    <p>{balance_text(study, id)}</p>
    <Ledger study={study} places={[id]}/>
  </Details>
}
