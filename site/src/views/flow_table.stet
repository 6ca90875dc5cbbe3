// Every flow in one table, which is the quickest place to type many amounts.
import fields
import icons { Icon }
import extra/data_table
import ../rules/study { Study }
import ../state/filing
import ../wording { range_text }
import ./accuracy_field { OwnAccuracy }
import ./amount_field { AmountField }

data Row {
  id: Text,
  flow: Size,
  from: Text,
  to: Text,
  amount: Int?,
  accuracy: Int,
  status: Text,
  range: Text,
}

Row is fields.Fields

fn rows_of(study: Study) -> List<Row> {
  accuracies = study.diagram.flows.map((_, flow) => study.diagram.accuracy_of(flow))
  List.filled_by(study.findings.size, flow => {
    finding = study.findings[flow]
    Row {
      id: "{finding.route.from}-{finding.route.to}",
      flow,
      from: study.diagram.place(finding.route.from).name,
      to: study.diagram.place(finding.route.to).name,
      amount: finding.figure.units(),
      accuracy: accuracies[flow].units,
      status: finding.status.label,
      range: finding.figure.shown_range().map(range_text) else "",
    }
  })
}

pub view FlowTable(study: Study) {
  live columns = [
    data_table.column("from", "From"),
    data_table.column("to", "To"),
    data_table.column("amount", "Amount", searchable: false),
    data_table.column("accuracy", "Accuracy", searchable: false),
    data_table.column("status", "Status"),
    data_table.column("range", "Could be", sortable: false),
  ]
  live table = data_table.table(rows_of(study), row => row.id, @columns, is_paged: false)

  <div class="stack sheet">
    <div class="row">
      <data_table.Search table={@table}/>
      <button class="end" on.click={filing.save_table()}>
        <Icon name={icons.download}/>"Download CSV"
      </button>
    </div>
    <data_table.Table
      table={@table}
      label="Flows"
      class="flows"
      empty="There are no flows yet. Join two places in the drawing."
    >
      view cell(row, field) {
        finding = study.findings.get(row.flow) else return
        match field {
          "amount" => <AmountField finding={finding}/>
          "accuracy" => <OwnAccuracy diagram={study.diagram} route={finding.route}/>
          "status" => <span class="swatch {finding.status.name}">{row.status}</span>
          else => "{@table.cell_text(row, field)}"
        }
      }
    </data_table.Table>
  </div>
}
