// The orders that were placed under an agreement.
import icons { Icon }
import ../rules/papers { Papers }
import ../store
import ../words
import ./badges { StatusBadge }
import ./contract_forms { OrderForm }
import ./lapse_note { LapseNote }

pub view OrdersPanel(papers: Papers) {
  var is_adding = false
  live orders = store.orders_under(papers.master.id)

  <div class="panel">
    <header>
      <h2>"Orders"</h2>
      <button class="small" on.click={@is_adding = true}>
        <Icon name={icons.plus}/>"Add order"
      </button>
    </header>
    if @orders.is_empty() {
      <p class="muted">"No orders have been placed under this agreement."</p>
    } else {
      <ul class="list orders">
        for order in @orders {
          <li>
            <div>
              <a href="?contract={order.id}">{order.contract().name}</a>
              <small>{words.outlook(order)}</small>
              <LapseNote standing={order}/>
            </div>
            <StatusBadge status={order.status}/>
          </li>
        }
      </ul>
    }
  </div>
  if @is_adding {
    <OrderForm papers={papers} on.close={@is_adding = false}/>
  }
}
