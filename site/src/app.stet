import ./state/work
import ./views/chart { Chart }

view Page() {
  <main><Chart study={work.study}/></main>
}
