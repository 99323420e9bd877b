// The bills that make up what's still committed.
import extra/data_table { column }
import ../rules/bills { extra_if_whole }
import ../rules/standings { Standing }
import ../store
import ../words
import ./badges { Source }

pub view BillsPanel(standing: Standing) {
  live columns = [column("due", "Due"), column("source", "Fee set by"), column("amount", "Amount")]
  live table = data_table.table(standing.bills, bill => "{bill.due}", @columns)
  live extra = extra_if_whole(standing.papers, standing.bills)

  <div class="panel bills">
    <header>
      <h2>"Still committed"</h2>
      <strong class="amount">{store.money(standing.committed())}</strong>
    </header>
    if standing.never_runs() {
      <p class="muted">"No bills fall due."</p>
    } else {
      <p class="muted">
        if standing.bills.is_empty() { "No bills fall due" } else { "These bills fall due" }
        " from today to {words.date(standing.committed_through)}, "
        if standing.next is none {
          "its last day."
        } else if standing.wait_until() is some(first) {
          "its last day if you wait for the window to open on {words.date(first)}, and then send notice."
        } else {
          "its last day if you send notice today."
        }
      </p>
    }
    if @extra > 0 {
      <p class="alert">
        "The last bill is for part of a cycle. "
        "It would be {store.money(@extra)} more if the cycle were charged whole."
      </p>
    }
    if not standing.bills.is_empty() {
      <data_table.Table table={@table} label="Bills">
        view cell(bill, field) {
          match field {
            "due" => "{words.date(bill.due)}{if bill.is_prorated { " (part of a cycle)" } else { "" }}"
            "source" => <Source title={bill.source}/>
            else => "{store.money(bill.amount)}"
          }
        }
      </data_table.Table>
      if @table.records.size > (data_table.Query {}).page_size {
        <data_table.Footer table={@table}/>
      }
    }
  </div>
}
