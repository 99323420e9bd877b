// A contract's paper trail, with the terms that have been replaced struck out.
import ../rules/clauses { Topic }
import ../rules/contracts { Document }
import ../rules/papers { Papers }
import ../store
import ../words

pub view DocumentsPanel(papers: Papers) {
  <div class="panel">
    <header>
      <h2>"Documents"</h2>
    </header>
    <ol class="documents">
      for document in papers.documents() { <Entry papers={papers} document={document}/> }
    </ol>
  </div>
}

view Entry(papers: Papers, document: Document) {
  <li>
    <div class="title">
      <strong>{document.title}</strong>
    </div>
    <small class="muted">
      if document.effective > store.today { "Takes effect " } else { "Took effect " }
      {words.date(document.effective)}
    </small>
    <ul>
      if document.id == papers.contract().original.id {
        <li>"First term: {words.months(papers.contract().first_term_months)}"</li>
      }
      if document.moved_renewal is some(anchor) {
        <li>"Renewal date: {words.date(anchor.date)}"</li>
      }
      for topic in Topic.all if document.clauses.states(topic) {
        text = "{words.topic(topic)}: {store.clause(document.clauses, topic)}"
        <li>
          match papers.force_of(document, topic, store.today) {
            :in_force => "{text}"
            :not_yet => <ins>{text}</ins>
            :replaced => <del>{text}</del>
          }
        </li>
      }
    </ul>
  </li>
}
