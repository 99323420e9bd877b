// A contract's paper trail, with the terms that have been replaced struck out.
import icons { Icon }
import widgets/menus { Menu, MenuItem }
import ../rules/clauses { Topic }
import ../rules/contracts { Document }
import ../rules/papers { Papers }
import ../store
import ../words
import ./amendment_form { AmendmentForm }

pub view DocumentsPanel(papers: Papers) {
  var is_adding = false

  <div class="panel">
    <header>
      <h2>"Documents"</h2>
      <button class="small" on.click={@is_adding = true}>
        <Icon name={icons.plus}/>"Add amendment"
      </button>
    </header>
    <ol class="documents">
      for document in papers.documents() { <Entry papers={papers} document={document}/> }
    </ol>
  </div>
  if @is_adding {
    <AmendmentForm papers={papers} on.close={@is_adding = false}/>
  }
}

view Entry(papers: Papers, document: Document) {
  is_amendment = papers.contract().amendments.has(document)
  is_original = document.id == papers.contract().original.id

  // An agreement's fee is nothing to do with its orders.
  topics = Topic.all.filter(topic => is_amendment or is_original or topic != :fee)

  <li>
    <div class="title">
      <strong>{document.title}</strong>
      if is_amendment {
        <Actions papers={papers} amendment={document}/>
      }
    </div>
    <small class="muted">
      if document.effective > store.today { "Takes effect " } else { "Took effect " }
      {words.date(document.effective)}
    </small>
    <ul>
      if is_original {
        <li>"First term: {words.first_term(papers.contract())}"</li>
      }
      if is_amendment and document.moved_renewal is some(anchor) {
        <li>"Renewal date: {words.date(anchor.date)}"</li>
      }
      for topic in topics if document.clauses.states(topic) {
        text = "{words.topic(topic)}: {store.clause(document.clauses, topic)}"
        <li>
          match papers.force_of(document, topic, store.today) {
            :in_force => "{text}"
            :not_yet => <ins>{text}</ins>
            :replaced => <del>{text}</del>
          }
        </li>
      }
    </ul>
  </li>
}

view Actions(papers: Papers, amendment: Document) {
  var is_correcting = false

  fn remove() {
    store.apply(
      :update(papers.contract().id, :remove_amendment(amendment.id)),
      "Amendment removed.",
    )
  }

  <Menu class="ghost icon small" aria-label="Change {amendment.title}">
    view label() { <Icon name={icons.ellipsis}/> }
    <MenuItem on.click={@is_correcting = true}>"Correct amendment"</MenuItem>
    <MenuItem on.click={remove()}>"Remove amendment"</MenuItem>
  </Menu>
  if @is_correcting {
    <AmendmentForm papers={papers} saved={amendment} on.close={@is_correcting = false}/>
  }
}
