import icons { Icon }
import ../state/work

pub view TopBar() {
  <header>
    <h1><img src="/logo.svg" alt="" width="28" height="28"/><span>"Fill In the Flows"</span></h1>
    <input
      class="title"
      aria-label="Title"
      placeholder="Untitled diagram"
      maxlength="60"
      value={work.diagram.title}
      on.change={work.change(diagram => diagram.title = value.trim())}
    />
    <input
      class="unit"
      aria-label="Unit"
      placeholder="Unit"
      maxlength="20"
      value={work.diagram.unit}
      on.change={work.change(diagram => diagram.unit = value.trim())}
    />
    <div class="buttons">
      <button
        class="ghost icon"
        aria-label="Undo"
        data-tip="Undo"
        disabled={not work.can_undo}
        on.click={work.undo()}
      >
        <Icon name={icons.undo_2}/>
      </button>
      <button
        class="ghost icon"
        aria-label="Redo"
        data-tip="Redo"
        disabled={not work.can_redo}
        on.click={work.redo()}
      >
        <Icon name={icons.redo_2}/>
      </button>
    </div>
  </header>
}
