import icons { Icon }
import locale
import widgets/menus
import ../commands { run }
import ../examples { Example }
import ../rules/diagram { Diagram }
import ../state/filing
import ../state/shelf
import ../state/work
import ./entry_field { EntryField }
import ./icon_button { IconButton }
import ./open_dialog { OpenDialog }

pub view TopBar() {
  <header>
    <h1><img src="/logo.svg" alt="" width="28" height="28"/><span>"Fill In the Flows"</span></h1>
    <EntryField
      field={:title}
      text={work.diagram.title}
      class="title"
      aria-label="Title"
      placeholder="Untitled diagram"
      maxlength="60"
    />
    <EntryField
      field={:unit}
      text={work.diagram.unit}
      class="unit"
      aria-label="Unit"
      placeholder="Unit"
      maxlength="20"
    />
    <div class="buttons">
      <IconButton
        label="Undo"
        icon={icons.undo_2}
        disabled={not work.can_undo}
        on.click={run(:undo)}
      />
      <IconButton
        label="Redo"
        icon={icons.redo_2}
        disabled={not work.can_redo}
        on.click={run(:redo)}
      />
      <FileMenu/>
      <ExampleMenu/>
      <IconButton label="Help" icon={icons.circle_question_mark} on.click={run(:help)}/>
    </div>
  </header>
}

view FileMenu() {
  var is_opening = false

  <menus.Menu class="ghost" aria-label="File">
    view label() {
      <Icon name={icons.folder}/><span class="wide-only">"File"</span>
    }
    <menus.MenuItem on.click={filing.open(Diagram())}>"New diagram"</menus.MenuItem>
    <menus.MenuItem on.click={@is_opening = true}>"Open a file or paste rows…"</menus.MenuItem>
    <menus.MenuItem on.click={filing.save_diagram()}>"Save as a file"</menus.MenuItem>
    for i, earlier in shelf.kept key i {
      title = if earlier.diagram.title.is_empty() {
        "an untitled diagram"
      } else {
        earlier.diagram.title
      }
      <menus.MenuItem on.click={filing.open(earlier.diagram)}>
        "Reopen {title}"
        <small class="muted">{locale.date_time(earlier.at)}</small>
      </menus.MenuItem>
    }
  </menus.Menu>
  if @is_opening { <OpenDialog on.close={@is_opening = false}/> }
}

view ExampleMenu() {
  <menus.Menu class="ghost" aria-label="Examples">
    view label() {
      <Icon name={icons.shapes}/><span class="wide-only">"Examples"</span>
    }
    for example in Example.all {
      <menus.MenuItem on.click={filing.open(example.diagram())}>
        {example.title}
        <small class="muted">{example.hint}</small>
      </menus.MenuItem>
    }
  </menus.Menu>
}
