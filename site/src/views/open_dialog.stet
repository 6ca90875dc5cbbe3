import icons { Icon }
import storage
import uploads
import widgets/dialog
import ../state/filing

// A stray click closes the dialog, so its rows are kept until they're drawn or canceled.
live rows = storage.slot<Text>("rows", "", area: :session)

pub view OpenDialog(on.close) {
  var problem: Text? = none

  fn finish() {
    @rows.set("")
    on.close()
  }

  fn open_text(text: Str) {
    diagram = filing.read_diagram(text) catch unreadable {
      @problem = unreadable.message
      return
    }

    filing.open(diagram)
    finish()
  }

  action open_file(files: List<File>) {
    restart if running

    match await Files.read_text(files.first() else return) {
      some(text) => open_text(text)
      none => @problem = "That file isn't UTF-8 text. From a spreadsheet, save it as CSV UTF-8."
    }
  }

  <dialog.Dialog aria-label="Open a diagram" on.close={on.close()}>
    <h2>"Open a diagram"</h2>
    <uploads.DropZone on.files={open_file(value)}>
      <uploads.FileButton
        accept=".json,.csv,.tsv,.txt"
        multiple={false}
        on.files={open_file(value)}
      >
        <Icon name={icons.folder_open}/>
        "Choose a saved diagram or a CSV file"
      </uploads.FileButton>
    </uploads.DropZone>
    <form on.submit={open_text(@rows.value)}>
      <p class="number-rule">
        "A point marks decimals and a comma marks thousands, whatever your browser's language. So 1.200 is 1.2, and 1,200 is twelve hundred."
      </p>
      <label>
        "Or paste rows"
        <textarea
          class="pasted-rows"
          aria-label="Or paste rows"
          placeholder="Mains, Tank, 120\nTank, Kitchen, 45\nTank, Garden"
          value={@rows.value}
          on.input={
            @rows.set(value)
            @problem = none
          }
        ></textarea>
        <small>
          "Give each flow a row: where it's from, where it goes, and its amount if you know it. "
          "Under the headings From, To, Amount and Accuracy, a row can end with its meter's, such as 2%."
        </small>
      </label>
      if @problem is some(message) { <p class="alert danger" role="alert">{message}</p> }
      <footer>
        <button type="button" on.click={finish()}>"Cancel"</button>
        <button class="primary" disabled={@rows.value.is_blank()}>"Draw these rows"</button>
      </footer>
    </form>
  </dialog.Dialog>
}
