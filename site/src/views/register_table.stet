// Every contract, in a table that can be searched, filtered and sorted.
import fields
import time { Date }
import extra/data_table { DataTable, column }
import ../rules/clauses { Money }
import ../rules/standings { Standing, Status }
import ../store
import ../words
import ./badges { StatusBadge }

data Row {
  id: Int,
  name: Text,
  agreement: Text?,
  supplier: Text,
  status: Status,
  send_from: Date?,
  send_by: Date?,
  renews: Date?,
  ends: Date?,
  late_start: Text?,
  committed: Money,
}

Row is fields.Fields

fn row_for(standing: Standing) -> Row {
  Row {
    id: standing.id,
    name: standing.contract().name,
    agreement: if standing.papers.order is none { none } else { standing.papers.master.name },
    supplier: standing.papers.supplier,
    status: standing.status,
    send_from: standing.next?.send_from(),
    send_by: standing.next?.send_by(),
    renews: standing.next?.renewal(),
    ends: standing.last_day(),
    late_start: words.late_start(standing),
    committed: standing.committed(),
  }
}

fn date_or_blank(day: Date?) -> Text { day.map(words.date) else "" }

pub view RegisterTable() {
  live statuses = Status.all.map(status => data_table.FilterOption {
    value: status.name,
    label: words.status(status),
  })

  live columns = [
    column("name", "Contract", cell_class: "wrap", also_shows: ["agreement"]),
    column("supplier", "Supplier", cell_class: "wrap"),
    column("status", "Status", options: @statuses),
    column("send_by", "Send by", also_shows: ["send_from"]),
    column("renews", "To stop renewal on"),
    column("ends", "Last day", also_shows: ["late_start"]),
    column("committed", "Committed"),
  ]
  live table = data_table.table(
    store.standings.map(row_for),
    row => "{row.id}",
    @columns,
    default_sort: "send_by",
  )

  <DataTable table={@table} label="Contracts">
    view cell(row, field) {
      match field {
        "name" => {
          <a class="row-link" href="?contract={row.id}">{row.name}</a>
          if row.agreement is some(name) { <small class="under">" under {name}"</small> }
        }
        "status" => <StatusBadge status={row.status}/>
        "send_by" => {
          <strong>{date_or_blank(row.send_by)}</strong>
          if row.send_from is some(day) {
            <small class="under">" not before {words.date(day)}"</small>
          }
        }
        "renews" => "{date_or_blank(row.renews)}"
        "ends" => {
          "{date_or_blank(row.ends)}"
          if row.late_start is some(remark) {
            <small class="under" style.white-space="normal">" {remark}"</small>
          }
        }
        "committed" => "{store.money(row.committed)}"
        else => "{@table.cell_text(row, field)}"
      }
    }
  </DataTable>
}
