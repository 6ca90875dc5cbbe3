// The diagram that's open, which is saved in the browser.
import storage
import ../examples { Example }
import ../rules/study { Study }

live saved = storage.slot("diagram", Example.brewery.diagram(), area: :unsent)

pub live diagram = @saved.value
pub live study = Study(@diagram)
