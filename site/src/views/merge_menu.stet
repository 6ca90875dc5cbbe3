// Lists the places that one could be merged into. It isn't a <select>, since an arrow key changes
// one of those at once, and so would merge into the first place that it passed.
import icons { Icon }
import locale
import widgets/menus
import ../rules/diagram { Diagram, PlaceId }
import ../state/building

fn others_by_name(diagram: Diagram, id: PlaceId) -> List<(PlaceId, Text)> {
  var others = diagram.places.map((other, place) => (other, copy place.name))
  others.retain(it => it.0 != id)
  locale.sort_by(edit others, it => copy it.1)
  others
}

pub view MergeMenu(diagram: Diagram, id: PlaceId) {
  <menus.Menu class="small">
    view label() {
      <Icon name={icons.merge}/>"Merge into"<Icon name={icons.chevron_down}/>
    }
    for (other, name) in others_by_name(diagram, id) key other {
      <menus.MenuItem on.click={building.merge(id, other)}>{name}</menus.MenuItem>
    }
  </menus.Menu>
}
