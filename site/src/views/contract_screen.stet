// One agreement or order.
import icons { Icon }
import router
import widgets/dialog
import ../rules/standings { Standing }
import ../store
import ./badges { StatusBadge }
import ./bills_panel { BillsPanel }
import ./contract_forms { AgreementForm, OrderForm }
import ./count_panel { CountPanel }
import ./documents_panel { DocumentsPanel }
import ./orders_panel { OrdersPanel }
import ./terms_panel { TermsPanel }
import ./verdict { Verdict }

pub view ContractScreen(id: Int) {
  if store.standing(id) is some(standing) {
    <title>"{standing.contract().name} · Contract Renewal Register"</title>
    <Heading standing={standing}/>
    <Verdict key={standing.id} standing={standing}/>
    <div class="sides">
      <div class="stack">
        if standing.next is some(next) {
          <CountPanel standing={standing} chance={next}/>
        }
        <TermsPanel standing={standing}/>
        if not standing.has_ended() { <BillsPanel standing={standing}/> }
      </div>
      <div class="stack">
        if standing.papers.order is none { <OrdersPanel papers={standing.papers}/> }
        <DocumentsPanel papers={standing.papers}/>
      </div>
    </div>
  } else {
    <div class="empty">
      <h1>"That contract isn't in this register"</h1>
      <a href="?">"See all contracts"</a>
    </div>
  }
}

view Heading(standing: Standing) {
  var is_correcting = false

  action delete() {
    skip if running

    (id, orders) = (standing.id, store.orders_under(standing.id).size)
    parts = if orders == 0 {
      "amendments"
    } else {
      "amendments and {orders.with_noun("order", "orders")}"
    }

    detail = "Its {parts} will go too. This doesn't cancel anything with the supplier."
    question = "Delete {standing.contract().name} from the register?"
    if await dialog.confirm(question, detail: detail, accept: "Delete it", is_destructive: true) {
      store.apply(:remove(id), "Deleted.")
      router.replace("?")
    }
  }

  papers = standing.papers

  <header>
    <hgroup>
      <h1>{standing.contract().name}</h1>
      <p>
        <StatusBadge status={standing.status}/>
        if papers.order is none {
          " Agreement with {papers.supplier}"
        } else {
          " Order with {papers.supplier}, under "
          <a href="?contract={papers.master.id}">{papers.master.name}</a>
        }
      </p>
    </hgroup>
    <div class="row">
      <button class="ghost" on.click={@is_correcting = true}>
        <Icon name={icons.pencil}/>"Correct"
      </button>
      <button class="ghost" on.click={delete()}><Icon name={icons.trash_2}/>"Delete"</button>
    </div>
  </header>
  if @is_correcting and papers.order is none {
    <AgreementForm saved={copy papers} on.close={@is_correcting = false}/>
  } else if @is_correcting {
    <OrderForm papers={papers} on.close={@is_correcting = false}/>
  }
}
