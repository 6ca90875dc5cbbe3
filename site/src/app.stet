import icons { Icon }
import extra/panes { Pane, Panes }
import widgets/shortcuts
import widgets/tabs
import widgets/toasts
import widgets/tooltips
import ./commands { commands, run }
import ./rules/diagram { Diagram }
import ./rules/field { enter_text }
import ./rules/sheet { read_sheet }
import ./state/delete_keys
import ./state/stage { Tab }
import ./state/work
import ./views/board { Board }
import ./views/entry_field { EntryField }
import ./views/findings { Findings }
import ./views/flow_table { FlowTable }
import ./views/help { Help }
import ./views/poster { Poster }
import ./views/top_bar { TopBar }

// Nothing else on the page may write an amount, such as by making a deduced one typed.
claim never uses Diagram.type_amount except [enter_text, read_sheet]
claim never uses enter_text except [EntryField]

const pane_layout = [
  Pane { label: "Diagram", least: 460 },
  Pane { label: "Findings", size: 330, least: 280, collapses: true },
]

var is_narrow = has_narrow_window()

fn has_narrow_window() -> Bool { Window.size().0 < 800 }

task follow_window {
  loop {
    await Window.wait_for(["resize"])
    @is_narrow = has_narrow_window()
  }
}

task report_unreadable_save {
  run while work.is_save_unreadable

  toasts.show(
    "The diagram that was saved here couldn't be read, so this is an example.",
    kind: :error,
    duration: 0s,
  )
}

view Page() {
  var keys = shortcuts.Listener()

  <div
    class="app"
    on.beforeinput={delete_keys.note(:typing)}
    on.keydown={
      delete_keys.note_key(event)
      if @keys.press(event, commands) is some(wanted) { run(wanted) }
    }
  >
    <TopBar/>
    if @is_narrow {
      <Stage/>
      <Findings study={work.study}/>
    } else {
      <Panes panes={pane_layout}>
        view pane(index) {
          if index == 0 { <Stage/> } else { <Findings study={work.study}/> }
        }
      </Panes>
    }
    if stage.is_help_open { <Help on.close={stage.set_help_open(false)}/> }
    <toasts.ToastList/>
    <tooltips.Tooltips/>
  </div>
}

view Stage() {
  <main class="stage">
    <tabs.Tabs
      id="views"
      aria-label="Views"
      items={Tab.all}
      selected={stage.shown}
      on.select={stage.show(value)}
    >
      view label(shown) {
        match shown {
          :drawing => <Icon name={icons.workflow}/> "Drawing"
          :chart => <Icon name={icons.waves}/> "Chart"
          :table => <Icon name={icons.table_2}/> "Table"
        }
      }
    </tabs.Tabs>
    <p class="motto">
      "Whatever enters a junction must leave it. Type what you know, and the rest may follow."
    </p>
    <tabs.Panel id="views">
      match stage.shown {
        :drawing => <Board study={work.study}/>
        :chart => <Poster study={work.study}/>
        :table => <FlowTable study={work.study}/>
      }
    </tabs.Panel>
  </main>
}
