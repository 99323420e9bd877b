// The terms that a document can state.
import json { Json }

pub const max_term_months = 240
pub const max_notice_length = 730
pub const max_notice_months = 36
pub const max_delivery_days = 60

pub type Money = Decimal(2)
pub type Price = Money where 0 <= it <= 1_000_000_000, "Enter an amount from 0 to a billion."
pub type Months = Int where 1 <= it <= max_term_months, "Enter from 1 to 240 months."
pub type NoticeLength = Int where 0 <= it <= max_notice_length, "Enter a number from 0 to 730."
pub type DeliveryDays = Int where 0 <= it <= max_delivery_days, "Enter from 0 to 60 days."

pub type Renewal = renews(Months) | expires
pub type NoticeUnit = days | business_days | months
pub type Method = email | portal | hand | courier | mail

pub table Billing | months: Months {
  month           | 1
  quarter         | 3
  year            | 12
}

// What becomes of an order when its agreement ends.
pub type Dependence = ends_with_it | finishes_term | carries_on

// With a `max_length`, notice can be too early as well as too late, and so has a window.
pub data Notice is Json { length: NoticeLength, unit: NoticeUnit, max_length: NoticeLength? = none }
  where (unit != :months or (max_length else length) <= max_notice_months)
    and (max_length else length + 1) > length

pub data Delivery is Json { method: Method, business_days: DeliveryDays }
pub data Fee is Json { amount: Price, per: Billing }

Renewal is Json
NoticeUnit is Json
Method is Json
Billing is Json
Dependence is Json

// There's one of these for each field of Clauses.
pub type Topic = renewal | notice | delivery | address | fee | dependence

// A document is silent on whatever is none here.
pub data Clauses is Json {
  renewal: Renewal? = none,
  notice: Notice? = none,
  delivery: Delivery? = none,
  address: Text? = none,
  fee: Fee? = none,
  dependence: Dependence? = none,
}

pub fn Clauses.states(self, topic: Topic) -> Bool {
  match topic {
    :renewal => @renewal is not none
    :notice => @notice is not none
    :delivery => @delivery is not none
    :address => @address is not none
    :fee => @fee is not none
    :dependence => @dependence is not none
  }
}

pub fn Clauses.is_complete(self) -> Bool { Topic.all.all(topic => @states(topic)) }
