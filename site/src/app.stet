import icons { Icon }
import widgets/tabs
import widgets/toasts
import widgets/tooltips
import ./state/work
import ./views/chart { Chart }
import ./views/flow_table { FlowTable }
import ./views/top_bar { TopBar }

type Tab = chart | table

var tab = Tab.chart

view Page() {
  <div class="app">
    <TopBar/>
    <Stage/>
    <toasts.ToastList/>
    <tooltips.Tooltips/>
  </div>
}

view Stage() {
  <main class="stage">
    <tabs.Tabs
      id="views"
      aria-label="Views"
      items={Tab.all}
      selected={@tab}
      on.select={@tab = value}
    >
      view label(shown) {
        match shown {
          :chart => <Icon name={icons.waves}/> "Chart"
          :table => <Icon name={icons.table_2}/> "Table"
        }
      }
    </tabs.Tabs>
    <tabs.Panel id="views">
      match @tab {
        :chart => <Chart study={work.study}/>
        :table => <FlowTable study={work.study}/>
      }
    </tabs.Panel>
  </main>
}
