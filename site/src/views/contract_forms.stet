// The forms that add a contract, or correct one that was entered wrongly.
import router
import ../rules/clauses { Clauses, Topic }
import ../rules/drafts { ClausesDraft, ContractDraft, entered_text, refuse }
import ../rules/endings { barring_day }
import ../rules/papers { Papers }
import ../store
import ../words
import ./clause_fields { Clause, MonthEndChoice, OptionalClause }
import ./form_dialog { FormDialog }

data AgreementDraft {
  supplier: Text = "",
  master: ContractDraft = ContractDraft { clauses: ClausesDraft { stated: Topic.all } },
}

fn agreement_draft(saved: Papers?) -> AgreementDraft {
  papers = saved else return AgreementDraft {}
  AgreementDraft { supplier: papers.supplier, master: ContractDraft.of(papers.master) }
}

pub view AgreementForm(saved: Papers? = none, on.close) {
  var draft = agreement_draft(saved)
  var problem: Text? = none

  fn save() {
    name = entered_text(@draft.supplier, "the supplier")
    id = saved?.master.id else store.new_id()
    master = @draft.master.read(id, "agreement", saved?.master)
    if saved is none {
      store.apply(:add_agreement(name, master), "Agreement added.")
      router.push("?contract={id}")
    } else {
      store.apply(:correct_agreement(name, master), "Agreement corrected.")
    }

    on.close()
  }

  <FormDialog
    title={if saved is none { "Add an agreement" } else { "Correct the agreement as signed" }}
    draft={edit @draft}
    fresh={agreement_draft(saved)}
    problem={@problem}
    on.save={save() catch e { @problem = e.message }}
    on.close={on.close()}
  >
    <label>"Supplier" <input value={edit @draft.supplier}/></label>
    <Basics draft={edit @draft.master}/>
    for topic in Topic.all {
      <Clause topic={topic} draft={edit @draft.master.clauses}/>
    }
  </FormDialog>
}

fn order_draft(papers: Papers) -> ContractDraft {
  inherited = Clauses { ..papers.of_agreement().clauses_on(store.today), fee: none }
  var terms = ClausesDraft.of(papers.order?.original.clauses else Clauses {}, suggested: inherited)
  terms.set_stated(:fee, true)
  order = papers.order else return ContractDraft { clauses: terms }
  ContractDraft { ..ContractDraft.of(order), clauses: terms }
}

// It corrects the order in `papers`, or adds one to their agreement if they have none.
pub view OrderForm(papers: Papers, on.close) {
  var draft = order_draft(papers)
  var problem: Text? = none

  fn save() {
    order = @draft.read(papers.order?.id else store.new_id(), "order", papers.order)
    if barring_day(papers, order, store.register.calendar) is some(day) {
      refuse(
        "It can't start after its agreement's last day, {words.date(day)}, unless it carries on."
      )
    }

    if papers.order is none {
      store.apply(:add_order(papers.master.id, order), "Order added.")
    } else {
      store.apply(:correct_order(order), "Order corrected.")
    }

    on.close()
  }

  <FormDialog
    title={if papers.order is none { "Add an order" } else { "Correct the order as signed" }}
    draft={edit @draft}
    fresh={order_draft(papers)}
    problem={@problem}
    on.save={save() catch e { @problem = e.message }}
    on.close={on.close()}
  >
    <Basics draft={edit @draft}/>
    <Clause topic={:fee} draft={edit @draft.clauses}/>
    <p class="alert">
      "The other terms follow the agreement. Tick any that this order sets for itself."
    </p>
    for topic in Topic.all if topic != :fee {
      <OptionalClause
        topic={topic}
        draft={edit @draft.clauses}
        papers={papers.of_agreement()}
        day={store.today}
      />
    }
  </FormDialog>
}

view Basics(edit draft: ContractDraft) {
  <div class="fields">
    <label>"What it's for" <input value={edit @draft.name}/></label>
    <label>"Document's title" <input placeholder="Optional" value={edit @draft.title}/></label>
  </div>
  <div class="fields">
    <label>"Start date" <input type="date" value={edit @draft.start}/></label>
    <label>
      "First term is given"
      <select value={edit @draft.term_form}>
        <option value="in_months">"in months"</option>
        <option value="by_last_day">"by its last day"</option>
      </select>
    </label>
    match @draft.term_form {
      :in_months => <label>
        "First term in months" <input inputmode="numeric" value={edit @draft.first_term_months}/>
      </label>
      :by_last_day => <label>
        "First term's last day" <input type="date" value={edit @draft.last_day}/>
      </label>
    }
  </div>
  <MonthEndChoice
    verb={if @draft.term_form == :in_months { "Renews" } else { "Billed" }}
    day={@draft.start}
    keeps_month_end={@draft.start_keeps_month_end()}
    on.answer={@draft.answer_for_start(value)}
  />
  if @draft.term_form == :by_last_day {
    <MonthEndChoice
      day={@draft.day_after_last()}
      keeps_month_end={@draft.renewal_keeps_month_end()}
      on.answer={@draft.answer_for_renewal(value)}
    />
  }
}
