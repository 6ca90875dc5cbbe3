// Arranges the places of a drawing in columns.
import ../rules/amount { units_text }
import ../rules/diagram { Diagram, PlaceId, Spot }
import ./layers { Layers }
import ./shapes { Area, Point }
import ./stacking { Pull, stack }
import ./wires { card_height, card_width, cards_of }

pub const column_pitch = 236.0
const place_room = 180.0
const passage_room = 56.0

pub fn tidy_up(edit diagram: Diagram) {
  claim identical(diagram.flows, old diagram.flows)
  claim every id: PlaceId { diagram.kind_of(id) == (old diagram).kind_of(id) }

  layers = Layers(diagram)
  heights = layers.cells.map(cell => if cell.place is none { passage_room } else { place_room })
  pulls = layers.hops.map(hop => Pull {
    from: hop.from,
    to: hop.to,
    weight: 1.0,
    drop: (heights[hop.from] - heights[hop.to]) / 2.0,
  })

  tops = stack(layers, heights, pulls)
  pitch = pitch_for(diagram)
  for id, cell in layers.cell_of {
    x = F64(layers.cells[cell].column) * pitch
    diagram.move(id, Spot.near(x, tops[cell] + heights[cell] / 2.0))
  }
}

// Long amounts need more room between the columns.
fn pitch_for(diagram: Diagram) -> F64 {
  letters = diagram.flows.map((_, flow) => units_text(flow.typed?.units else 0).size).max() else 0
  column_pitch + 10.0 * F64(max(Int(letters) - 6, 0))
}

// The nearest spot at or below a point where a new card would cover no other.
pub fn free_spot(diagram: Diagram, near: Point) -> Spot {
  cards = cards_of(diagram)
  var room = Area { middle: near, width: card_width + 20.0, height: card_height + 80.0 }
  while cards.any(card => card.overlaps(room)) { room.middle.y += 20.0 }
  Spot.near(room.middle.x, room.middle.y)
}
