// The form that records an amendment, or corrects one.
import ../rules/clauses { Clauses, Topic }
import ../rules/contracts { Document }
import ../rules/drafts { AmendmentDraft, ClausesDraft }
import ../rules/papers { Papers }
import ../store
import ./clause_fields { MonthEndChoice, OptionalClause }
import ./form_dialog { FormDialog }

fn first_draft(papers: Papers, saved: Document?) -> AmendmentDraft {
  in_force = papers.clauses_on(store.today)
  if saved is some(amendment) { return AmendmentDraft.of(amendment, in_force) }
  AmendmentDraft {
    title: unused_title(papers),
    clauses: ClausesDraft.of(Clauses {}, suggested: in_force),
  }
}

// An order's terms cite its agreement's amendments as well as its own, so their titles differ.
fn unused_title(papers: Papers) -> Text {
  kind = if papers.order is none { "Amendment" } else { "Order amendment" }
  amendments = papers.contract().amendments
  var number = amendments.size + 1
  while amendments.any(it => it.title == "{kind} {number}") { number += 1 }
  "{kind} {number}"
}

pub view AmendmentForm(papers: Papers, saved: Document? = none, on.close) {
  var draft = first_draft(papers, saved)
  var problem: Text? = none
  live others = if saved is some(amendment) { papers.without(amendment) } else { papers }

  fn save() {
    amendment = @draft.read(saved?.id else store.new_id(), papers.contract().start())
    store.apply(:update(papers.contract().id, :amend(amendment)), "Amendment saved.")
    on.close()
  }

  <FormDialog
    title="Amend {papers.contract().name}"
    draft={edit @draft}
    fresh={first_draft(papers, saved)}
    problem={@problem}
    on.save={save() catch e { @problem = e.message }}
    on.close={on.close()}
  >
    <div class="fields">
      <label>"Document's title" <input value={edit @draft.title}/></label>
      <label>"Takes effect on" <input type="date" value={edit @draft.effective}/></label>
    </div>
    <p class="alert">"Tick the terms that it replaces. The rest stay as they are."</p>
    for topic in Topic.all {
      <OptionalClause
        topic={topic}
        draft={edit @draft.clauses}
        papers={@others}
        day={@draft.effective else store.today}
      />
    }
    <RenewalDate draft={edit @draft}/>
  </FormDialog>
}

view RenewalDate(edit draft: AmendmentDraft) {
  <div class="clause">
    <label><input type="checkbox" checked={edit @draft.moves_renewal}/>"Renewal date"</label>
    if @draft.moves_renewal {
      <div class="stack">
        <label>
          "Day after the term now ends" <input type="date" value={edit @draft.renewal_date}/>
        </label>
        <MonthEndChoice
          day={@draft.renewal_date}
          keeps_month_end={@draft.keeps_month_end}
          on.answer={@draft.keeps_month_end = value}
        />
      </div>
    } else {
      <p class="unchanged">"The term isn't extended or shortened"</p>
    }
  </div>
}
