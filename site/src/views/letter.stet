// A notice of non-renewal that's ready to copy, drawn from the terms in force.
import locale
import time { Date }
import widgets/toasts
import ../rules/clauses { Topic }
import ../rules/deadlines { Deadline }
import ../rules/papers { Papers }
import ../rules/standings { Standing }
import ../rules/windows { Chance }
import ../store
import ../words
import ./badges { Source }
import ./form_dialog { FormDialog }
import ./notice_warnings { RisksAhead }

fn letter_for(standing: Standing, deadline: Deadline) -> Text {
  (papers, day) = (standing.papers, standing.first_day_to_send())
  (contract, period) = (papers.contract(), deadline.period)
  recipient = "{papers.supplier}\n{papers.address(day)}"
  notice = words.notice(papers.notice(deadline.terms_day))
  source = papers.source(:notice, deadline.terms_day).title

  paragraphs: List<Text> = [
    locale.date(day, :long),
    recipient.trim(),
    "Notice of non-renewal: {contract.name} ({contract.original.title}, effective {locale.date(contract.start(), :long)})",
    "We give notice that this contract is to end on {locale.date(period.last_day, :long)}, and is not to renew. "
      + "The notice period is {notice}, as set out in {source}.",
    "Please confirm in writing that you have received this notice, and the contract's last day.",
    "Sincerely,\n",
  ]

  paragraphs.join("\n\n")
}

pub view LetterForm(standing: Standing, chance: Chance, on.close) {
  var text = letter_for(standing, chance.deadline)
  var problem: Text? = none

  action copy_letter() {
    skip if running

    if await Clipboard.write(@text) {
      toasts.show("Copied. Once you've sent it, record the cancellation.")
      await on.close()
    } else {
      @problem = "This browser wouldn't copy it. Select the text, and copy it yourself."
    }
  }

  (papers, day) = (standing.papers, standing.first_day_to_send())

  <FormDialog
    title="Draft the notice"
    save_label="Copy"
    draft={edit @text}
    fresh={letter_for(standing, chance.deadline)}
    problem={@problem}
    on.save={copy_letter()}
    on.close={on.close()}
  >
    if standing.wait_until() is some(first) {
      <p class="alert warning">
        "{words.not_yet(first)} The letter is dated that day, and would end nothing if it went sooner."
      </p>
    }
    <p>
      "Send it {words.dates_to_send(chance)}. "
      "Method: {words.method(papers.delivery(day).method)}. "
      <Source title={papers.source(:delivery, day).title}/>
    </p>
    <ComingChanges papers={papers} day={day} deadline={chance.deadline}/>
    <RisksAhead standing={standing}/>
    <textarea aria-label="Letter" rows="14" style.max-height="none" value={edit @text}></textarea>
  </FormDialog>
}

// The letter is drawn from the terms on its own day, but may not arrive for months.
view ComingChanges(papers: Papers, day: Date, deadline: Deadline) {
  for document in papers.documents() if document.effective <= deadline.count.arrive_by {
    for topic in [Topic.address, Topic.delivery]
        if papers.force_of(document, topic, day) == :not_yet {
      <p class="alert warning">
        <span>
          "A new term applies from {words.date(document.effective)}, "
          "so follow it too unless your notice arrives before then. "
          "{words.topic(topic)}: {store.clause(document.clauses, topic)}. "
          <Source title={document.title}/>
        </span>
      </p>
    }
  }
}
