import widgets/dialog
import widgets/shortcuts
import ../commands { commands }

pub view Help(on.close) {
  <dialog.Dialog aria-label="How it works" on.close={on.close()}>
    // Otherwise the button at the end would take the focus, and scroll the start out of view.
    <h2 tabindex="-1" autofocus>"How it works"</h2>
    <ol>
      <li>
        <b>"Draw the site. "</b>
        "Add sources, junctions and destinations. Drag a card's round arrow to another card to join them, or to an empty spot for a new place."
      </li>
      <li>
        <b>"Merge two places that are really one. "</b>
        "Choose Merge into, in the details of the one that should go. The other takes over its flows, and any between the two are removed. Two blank flows that would be repeats become one. If either is typed, the merge is refused, since a reading stands for just one pipe. To go on, delete one of them, or clear their amounts."
      </li>
      <li>
        <b>"Type what you know. "</b>
        "Whatever enters a junction must leave it, and nothing flows backward. A blank is filled in, with an equals sign, when that leaves it just one value. On the chart, an unknown flow that must carry something is a pale ribbon, as wide as its least."
      </li>
      <li>
        <b>"Say how accurate the meters are. "</b>
        "Set one accuracy in the side panel, and give any flow its own in its details, the table or a sheet's Accuracy column. A reading's margin is that percentage of it, and the truth may lie that far either side. Blanks are still deduced from the readings as typed, and their ranges show what the margins allow. One that would fall outside its range stays unknown."
      </li>
      <li>
        <b>"Measure what's suggested. "</b>
        "The numbered flows are the fewest that are sure to settle the rest. While there's a metering gap, it may take more or fewer."
      </li>
      <li>
        <b>"Look into anything red. "</b>
        "Those figures can't all be right, even within their margins. If the mismatch is real, such as a leak, draw it as a flow and leave it blank."
      </li>
      <li>
        <b>"Keep an eye on metering gaps. "</b>
        "A mismatch that the margins can explain is marked in amber, and holds nothing up. Nothing is deduced from its junctions, which show the gap in place of a total, so the site's totals in and out may differ."
      </li>
    </ol>
    <shortcuts.Sheet commands={commands} class="wide-only"/>
    <footer><button class="primary" on.click={on.close()}>"Got it"</button></footer>
  </dialog.Dialog>
}
