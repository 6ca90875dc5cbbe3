// The diagrams that others have replaced, which Undo alone would lose at a reload.
import json { Json }
import storage
import ../examples { Example }
import ../rules/diagram { Diagram }

const max_kept = 20

pub data Shelved { diagram: Diagram, at: Moment }
pub Shelved is Json

live saved = storage.slot("shelf", List<Shelved>(), area: :unsent)

// The latest comes first.
pub live kept = @saved.value

pub fn keep(diagram: Diagram) {
  if diagram == Diagram() or Example.all.any(it => it.diagram() == diagram) { return }

  at = Clock.now()
  @saved.change(all => {
    all.retain(other => other.diagram != diagram)
    all.insert(0, Shelved { diagram, at })
    all.truncate(max_kept)
  })
}
