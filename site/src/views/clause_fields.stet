// The fields for the terms that a document states.
import time { Date }
import ../rules/clauses { Billing, Dependence, Method, Topic }
import ../rules/dates { has_two_meanings }
import ../rules/drafts { ClausesDraft }
import ../rules/papers { Papers }
import ../store
import ../words
import ./badges { Source }

pub view Clause(topic: Topic, edit draft: ClausesDraft) {
  <div class="clause">
    <strong>{words.topic(topic)}</strong>
    <Fields topic={topic} draft={edit @draft}/>
  </div>
}

// A term that the document may leave as `papers` has it on that day.
pub view OptionalClause(topic: Topic, edit draft: ClausesDraft, papers: Papers, day: Date) {
  is_stated = @draft.stated.has(topic)

  <div class="clause">
    <label>
      <input type="checkbox" checked={is_stated} on.change={@draft.set_stated(topic, checked)}/>
      {words.topic(topic)}
    </label>
    if is_stated {
      <Fields topic={topic} draft={edit @draft}/>
    } else {
      source = papers.source(topic, day)
      <p class="unchanged">
        <span>{store.clause(source.clauses, topic)}</span><Source title={source.title}/>
      </p>
    }
  </div>
}

view Fields(topic: Topic, edit draft: ClausesDraft) {
  <div class="fields">
    match topic {
      :renewal => <RenewalFields draft={edit @draft}/>
      :notice => <NoticeFields draft={edit @draft}/>
      :delivery => <DeliveryFields draft={edit @draft}/>
      :address => <input
        aria-label="Address for notices"
        placeholder="Postal or email address"
        value={edit @draft.address}
      />
      :fee => <FeeFields draft={edit @draft}/>
      :dependence => <select aria-label="What becomes of an order" value={edit @draft.dependence}>
        for choice in Dependence.all {
          <option value={choice.name}>{words.dependence(choice)}</option>
        }
      </select>
    }
  </div>
}

view RenewalFields(edit draft: ClausesDraft) {
  <label><input type="checkbox" role="switch" checked={edit @draft.renews}/>"Renews itself"</label>
  if @draft.renews {
    <label>
      "Months each time" <input inputmode="numeric" value={edit @draft.renewal_months}/>
    </label>
  }
}

view NoticeFields(edit draft: ClausesDraft) {
  <label>"Length of notice" <input inputmode="numeric" value={edit @draft.notice_length}/></label>
  <label>
    "No more than"
    <input inputmode="numeric" placeholder="Optional" value={edit @draft.notice_max_length}/>
  </label>
  <label>
    "Counted in"
    <select value={edit @draft.notice_unit}>
      <option value="days">"days"</option>
      <option value="business_days">"business days"</option>
      <option value="months">"months"</option>
    </select>
  </label>
}

view DeliveryFields(edit draft: ClausesDraft) {
  <label>
    "Method"
    <select value={edit @draft.method}>
      for method in Method.all {
        <option value={method.name}>{words.method(method)}</option>
      }
    </select>
  </label>
  <label>
    "Business days to arrive" <input inputmode="numeric" value={edit @draft.delivery_days}/>
  </label>
}

view FeeFields(edit draft: ClausesDraft) {
  <label>
    "Amount in {store.register.currency.code}"
    <input inputmode="decimal" value={edit @draft.amount}/>
  </label>
  <label>
    "Billed each"
    <select value={edit @draft.per}>
      for per in Billing.all { <option value={per.name}>{per.name}</option> }
    </select>
  </label>
}

// This is only asked about the last day of a short month, where the answer makes a difference.
pub view MonthEndChoice(day: Date?, keeps_month_end: Bool, verb: Str = "Renews", on.answer: Bool) {
  if day is some(date) and has_two_meanings(date) {
    <label>
      <input type="checkbox" checked={keeps_month_end} on.change={on.answer(checked)}/>
      "{verb} at the end of the month, not on day {date.day}"
    </label>
  }
}
