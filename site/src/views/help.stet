import widgets/dialog
import widgets/shortcuts
import ../commands { commands }

pub view Help(on.close) {
  <dialog.Dialog aria-label="How it works" on.close={on.close()}>
    <h2>"How it works"</h2>
    <ol>
      <li>
        <b>"Draw the site. "</b>
        "Add sources, junctions and destinations. Drag a card's round arrow to another card to join them, or to an empty spot for a new place."
      </li>
      <li>
        <b>"Type what you know. "</b>
        "Whatever enters a junction must leave it, and nothing flows backward. A blank is filled in, with an equals sign, when that leaves it just one value."
      </li>
      <li>
        <b>"Measure what's suggested. "</b>
        "The numbered flows are the fewest that are sure to settle the rest."
      </li>
      <li>
        <b>"Look into anything red. "</b>
        "Those figures can't all be right. If the gap is real, such as a leak, draw it as a flow and leave it blank."
      </li>
    </ol>
    <shortcuts.Sheet commands={commands} class="wide-only"/>
    <footer><button class="primary" on.click={on.close()}>"Got it"</button></footer>
  </dialog.Dialog>
}
