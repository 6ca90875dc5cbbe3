import widgets/menus
import ../rules/diagram { Diagram, Kind, Route }
import ../state/building { Offer }

pub view OfferMenu(diagram: Diagram, offer: Offer) {
  <menus.ContextMenu anchor={offer.anchor} popup_label="Add" on.close={building.withdraw_offer()}>
    for kind in Kind.all {
      if kind == :source and offer.from is not none { continue }
      <menus.MenuItem on.click={building.add_place(kind, offer.at, fed_by: offer.from)}>
        "New {kind.name}"
      </menus.MenuItem>
    }
    if offer.lists_places and offer.from is some(from) {
      for to, place in diagram.places key to {
        if not diagram.can_join(from, to) { continue }
        <menus.MenuItem on.click={building.join(Route { from, to })}>
          "To {place.name}"
        </menus.MenuItem>
      }
    }
  </menus.ContextMenu>
}
