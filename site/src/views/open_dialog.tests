import test_tabs
import ../helpers { open_rows, pick, tank }

with test_tabs

test "rows that were typed stay until they're drawn or canceled" {
  tab = open_rows(tank)
  for ending in ["escape", "reload", "Cancel", "Draw these rows"] {
    pick(tab, "File", "Open a file")
    tab.type("Or paste rows", "Rain,{ending},5")
    match ending {
      "escape" => tab.press("escape")
      "reload" => tab.reload()
      else => tab.click(ending)
    }

    pick(tab, "File", "Open a file")
    is_kept = ending is "escape" | "reload"
    expect tab.value("Or paste rows") == if is_kept { "Rain,{ending},5" } else { "" }
    tab.click("Cancel")
  }
}
