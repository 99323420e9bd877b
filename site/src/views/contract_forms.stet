// The forms that add a contract, or correct one that was entered wrongly.
import router
import ../rules/clauses { Topic }
import ../rules/drafts { ClausesDraft, ContractDraft, entered_text }
import ../rules/papers { Papers }
import ../store
import ./clause_fields { Clause, MonthEndChoice }
import ./form_dialog { FormDialog }

fn agreement_draft(saved: Papers?) -> ContractDraft {
  papers = saved else return ContractDraft { clauses: ClausesDraft { stated: Topic.all } }
  ContractDraft.of(papers.master)
}

pub view AgreementForm(saved: Papers? = none, on.close) {
  var supplier: Text = saved?.supplier else ""
  var draft = agreement_draft(saved)
  var problem: Text? = none

  fn save() {
    name = entered_text(@supplier, "the supplier")
    id = saved?.master.id else store.new_id()
    master = @draft.read(id, "agreement")
    if saved is none {
      store.apply(:add_agreement(name, master), "Agreement added.")
      router.push("?contract={id}")
    } else {
      store.apply(:correct_agreement(name, master), "Agreement corrected.")
    }

    on.close()
  }

  <FormDialog
    title={if saved is none { "Add an agreement" } else { "Correct the agreement as signed" }}
    is_dirty={@draft != agreement_draft(saved) or @supplier != (saved?.supplier else "")}
    problem={@problem}
    on.save={save() catch e { @problem = e.message }}
    on.close={on.close()}
  >
    <label>"Supplier" <input value={edit @supplier}/></label>
    <Basics draft={edit @draft}/>
    for topic in Topic.all { <Clause topic={topic} draft={edit @draft.clauses}/> }
  </FormDialog>
}

view Basics(edit draft: ContractDraft) {
  <div class="fields">
    <label>"What it's for" <input value={edit @draft.name}/></label>
    <label>"Document's title" <input placeholder="Optional" value={edit @draft.title}/></label>
  </div>
  <div class="fields">
    <label>"Start date" <input type="date" value={edit @draft.start}/></label>
    <label>
      "First term in months" <input inputmode="numeric" value={edit @draft.first_term_months}/>
    </label>
  </div>
  <MonthEndChoice day={@draft.start} keeps_month_end={edit @draft.keeps_month_end}/>
}
