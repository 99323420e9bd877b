// One agreement or order.
import ../rules/standings { Standing }
import ../store
import ./badges { StatusBadge }
import ./count_panel { CountPanel }
import ./documents_panel { DocumentsPanel }
import ./terms_panel { TermsPanel }
import ./verdict { Verdict }

pub view ContractScreen(id: Int) {
  if store.standing(id) is some(standing) {
    <title>"{standing.contract().name} · Contract Renewal Register"</title>
    <Heading standing={standing}/>
    <Verdict standing={standing}/>
    <div class="sides">
      <div class="stack">
        if standing.deadline is some(deadline) {
          <CountPanel papers={standing.papers} deadline={deadline}/>
        }
        <TermsPanel papers={standing.papers} ending={standing.ending}/>
      </div>
      <div class="stack">
        <DocumentsPanel papers={standing.papers}/>
      </div>
    </div>
  } else {
    <div class="empty">
      <h1>"That contract isn't in this register"</h1>
      <a href="?">"See all contracts"</a>
    </div>
  }
}

view Heading(standing: Standing) {
  papers = standing.papers

  <header>
    <hgroup>
      <h1>{standing.contract().name}</h1>
      <p>
        <StatusBadge status={standing.status}/>
        if papers.order is none {
          " Agreement with {papers.supplier}"
        } else {
          " Order with {papers.supplier}, under "
          <a href="?contract={papers.master.id}">{papers.master.name}</a>
        }
      </p>
    </hgroup>
  </header>
}
