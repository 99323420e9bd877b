// What a cancellation does to a contract and to the orders under it.
import fields
import extra/data_table { column }
import ../rules/bills { bills_between, total }
import ../rules/clauses { Money }
import ../rules/standings { Standing, total_committed }
import ../store
import ../words
import ./badges { Source }

data Row { id: Int, name: Text, outcome: Text, source: Text?, committed: Money }
Row is fields.Fields

fn outcome_of(standing: Standing) -> Text {
  (some(ending), some(outcome)) =
    (standing.ending, words.ending(standing)) else return "Carries on. {words.outlook(standing)}"

  next = standing.next else return outcome

  // The order would renew first, and what's committed assumes a notice that stops that.
  if_left = total(bills_between(standing.papers, standing.today, ending.last_day))
  "{outcome}, with {store.money(if_left)} to pay. "
    + "To end it on {words.date(standing.committed_through)} instead, "
    + "send notice {words.when_to_send(next)}"
}

fn row_for(standing: Standing, canceled: Standing) -> Row {
  // An order's fate is decided on its agreement's last day, unless it ends first by itself.
  is_dependent =
    standing.id != canceled.id and standing.ending?.cause is not some(:expiry | :cancellation)
  source = canceled.ending.map(it => copy standing.papers.source(:dependence, it.last_day).title)
  Row {
    id: standing.id,
    name: standing.contract().name,
    outcome: outcome_of(standing),
    source: if is_dependent { source } else { none },
    committed: standing.committed(),
  }
}

// The canceled contract comes first in `affected`.
pub view Fallout(affected: List<Standing>) {
  live columns = [
    column("name", "Contract", sortable: false, cell_class: "wrap"),
    column("outcome", "What happens", sortable: false, cell_class: "wrap"),
    column("committed", "Committed", sortable: false),
  ]
  live rows = affected.map(standing => row_for(standing, affected[0]))
  live table = data_table.table(@rows, row => "{row.id}", @columns)

  <div class="fallout">
    <data_table.Table table={@table} label="What the cancellation does">
      view cell(row, field) {
        match field {
          "name" => <strong>{row.name}</strong>
          "outcome" => {
            <div class="outcome">{row.outcome}</div>
            if row.source is some(title) { <Source title={title}/> }
          }
          else => "{store.money(row.committed)}"
        }
      }
    </data_table.Table>
    if @table.records.size > (data_table.Query {}).page_size { <data_table.Footer table={@table}/> }
    <p class="total">
      if affected[0].next is not none {
        "Still committed, if you give a good notice on each that would renew"
      } else if affected.any(standing => standing.next is not none) {
        "Still committed, if you also give notice on the orders that would renew"
      } else {
        "Still committed in all"
      }
      <strong class="amount">{store.money(total_committed(affected))}</strong>
    </p>
    if affected.any(standing => standing.wait_until() is not none) {
      <p class="muted">{words.amounts_wait}</p>
    }
  </div>
}
