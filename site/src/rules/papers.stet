// Which document governs each term. A term is only ever read out of the document that governs it,
// so what it says and where it came from can't disagree.
import time { Date }
import ./clauses { Clauses, Delivery, Dependence, Fee, Notice, Renewal, Topic }
import ./contracts { Agreement, Contract, Document, Master, Order }

// All that bears on one contract: an agreement by itself, or an order along with its agreement.
pub data Papers { supplier: Text, master: Master, order: Order? = none }

pub fn Papers.of(agreement: Agreement, order: Order? = none) -> Papers {
  Papers { supplier: agreement.supplier, master: agreement.master, order }
}

pub fn Papers.contract(self) -> read Contract {
  claim identical(result, @order else @master)

  if @order is some(order) { order } else { @master }
}

pub fn Papers.of_agreement(self) -> Papers {
  claim identical(result, Papers { ..self, order: none })

  Papers { supplier: @supplier, master: @master }
}

pub fn Papers.is_before_order(self, day: Date) -> Bool {
  @order is some(order) and day < order.start()
}

// Returns the papers as they'd be without one of the contract's own amendments.
pub fn Papers.without(self, amendment: Document) -> Papers {
  amendments = @contract().amendments.filter(it => it.id != amendment.id)
  match @order {
    some(order) => Papers { ..self, order: Contract { ..order, amendments } }
    none => Papers { ..self, master: Contract { ..@master, amendments } }
  }
}

// Returns every day on which a term could change, in no particular order.
pub fn Papers.amendment_days(self) -> List<Date> {
  claim every it in @master.amendments { result.has(it.effective) }
  claim every it in @contract().amendments { result.has(it.effective) }

  (@master.amendments + (@order?.amendments else [])).map(it => it.effective)
}

spec fn has_replaced(amendment: Document, topic: Topic, day: Date) -> Bool {
  amendment.clauses.states(topic) and amendment.effective <= day
}

// Returns the position of the amendment that has the last word on a topic.
fn latest_amendment(amendments: [Document], topic: Topic, day: Date) -> Size? {
  claim (result is none)
    == every amendment in amendments { not has_replaced(amendment, topic, day) }
  claim if result is some(latest) {
    latest < amendments.size and has_replaced(amendments[latest], topic, day)
  }

  // The later date wins, and on the same date, the one that was recorded later.
  claim if result is some(latest) {
    every at, other in amendments {
      if has_replaced(other, topic, day) {
        if at <= latest {
          other.effective <= amendments[latest].effective
        } else {
          other.effective < amendments[latest].effective
        }
      }
    }
  }

  var found: Size? = none
  for at, amendment in amendments {
    if amendment.effective > day or not amendment.clauses.states(topic) { continue }
    if found is some(latest) and amendments[latest].effective > amendment.effective { continue }
    found = at
  }

  found
}

fn last_word(contract: Contract, topic: Topic, day: Date) -> read Document {
  latest = latest_amendment(contract.amendments, topic, day) else return contract.original
  contract.amendments[latest]
}

// Whether a document of this contract states the topic, and nothing later has replaced it. Of two
// on the same day, the later is the one that was recorded later.
spec fn is_current(contract: Contract, document: Document, topic: Topic, day: Date) -> Bool {
  if every amendment in contract.amendments { not has_replaced(amendment, topic, day) } {
    return identical(document, contract.original) and document.clauses.states(topic)
  }

  has_replaced(document, topic, day) and any position, amendment in contract.amendments {
    identical(amendment, document) and every at, other in contract.amendments {
      if has_replaced(other, topic, day) {
        other.effective < document.effective
          or (other.effective == document.effective and at <= position)
      }
    }
  }
}

spec fn is_silent(contract: Contract, topic: Topic, day: Date) -> Bool {
  not contract.original.clauses.states(topic)
    and every amendment in contract.amendments { not has_replaced(amendment, topic, day) }
}

// Returns the document that governs a topic on this day. An order's own documents come first, and
// its agreement's fill in wherever they're silent.
pub fn Papers.source(self, topic: Topic, day: Date) -> read Document {
  claim result.clauses.states(topic)
  claim if is_silent(@contract(), topic, day) {
    is_current(@master, result, topic, day)
  } else {
    is_current(@contract(), result, topic, day)
  }

  own = last_word(@contract(), topic, day)
  if own.clauses.states(topic) { own } else { last_word(@master, topic, day) }
}

pub fn Papers.renewal(self, day: Date) -> Renewal {
  @source(:renewal, day).clauses.renewal else never
}

pub fn Papers.notice(self, day: Date) -> Notice { @source(:notice, day).clauses.notice else never }

pub fn Papers.delivery(self, day: Date) -> Delivery {
  @source(:delivery, day).clauses.delivery else never
}

pub fn Papers.address(self, day: Date) -> Text { @source(:address, day).clauses.address else never }
pub fn Papers.fee(self, day: Date) -> Fee { @source(:fee, day).clauses.fee else never }

pub fn Papers.dependence(self, day: Date) -> Dependence {
  @source(:dependence, day).clauses.dependence else never
}

// What's counted with is what the named document says.
pub proof fn terms_match_their_sources(papers: Papers, day: Date) {
  claim papers.source(:renewal, day).clauses.renewal == papers.renewal(day)
  claim papers.source(:notice, day).clauses.notice == papers.notice(day)
  claim papers.source(:delivery, day).clauses.delivery == papers.delivery(day)
  claim papers.source(:address, day).clauses.address == papers.address(day)
  claim papers.source(:fee, day).clauses.fee == papers.fee(day)
  claim papers.source(:dependence, day).clauses.dependence == papers.dependence(day)
}

// A wording, which is a notice period and its delivery, only changes on a day when an amendment
// takes effect.
pub proof fn wording_holds(papers: Papers, first: Date, last: Date) {
  require first <= last
  require every day in papers.amendment_days() { day <= first or last < day }
  claim identical(papers.notice(first), papers.notice(last))
  claim identical(papers.delivery(first), papers.delivery(last))

  same_last_word(papers.master, first, last)
  same_last_word(papers.contract(), first, last)
}

proof fn same_last_word(contract: Contract, first: Date, last: Date) {
  require every it in contract.amendments { (it.effective <= first) == (it.effective <= last) }
  claim identical(last_word(contract, :notice, first), last_word(contract, :notice, last))
  claim identical(last_word(contract, :delivery, first), last_word(contract, :delivery, last))
}

pub fn Papers.clauses_on(self, day: Date) -> Clauses {
  Clauses {
    renewal: @renewal(day),
    notice: @notice(day),
    delivery: @delivery(day),
    address: @address(day),
    fee: @fee(day),
    dependence: @dependence(day),
  }
}

// Returns every document that bears on the contract, oldest first. An order doesn't take its fee or
// its dates from its agreement, so an amendment to only those is left out.
pub fn Papers.documents(self) -> List<Document> {
  var found = List<Document>()
  if @order is not none {
    found.push(@master.original)
    found.extend(
      @master.amendments.filter(
        it => Topic.all.any(topic => topic != :fee and it.clauses.states(topic))
      )
    )
  }

  found.push(@contract().original)
  found.extend(@contract().amendments)
  found.sorted_by(document => document.effective)
}

pub type Force = in_force | not_yet | replaced

// Says what has become of a term that this document states.
pub fn Papers.force_of(self, document: Document, topic: Topic, day: Date) -> Force {
  if @source(topic, day).id == document.id { return :in_force }
  is_coming = document.effective > day and @source(topic, document.effective).id == document.id
  if is_coming { :not_yet } else { :replaced }
}
