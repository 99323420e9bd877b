// The page's state: the saved register, today's date, and what follows from them.
import locale
import storage
import time { Date }
import extra/undo
import widgets/toasts
import ./rules/clauses { Clauses, Money, Topic }
import ./rules/examples { example_register }
import ./rules/register { Change, Register }
import ./rules/standings { Standing, standing_in }
import ./words

const storage_key = "register"

// A slot copies text that it can't read to this key before it saves over it.
const set_aside_key = "{storage_key}.unread"

fn local_today() -> Date { locale.local_date(Clock.now()) else time.date(Clock.now()) }

pub var today = local_today()

// The page may be left open for days, and mustn't go on offering a date that has passed.
task follow_the_date {
  loop {
    await sleep(1m)
    now = local_today()
    if now != @today { @today = now }
  }
}

var examples = example_register(local_today())
var history = undo.History<Register>.new(max_steps: 50)

pub var set_aside = Storage.get(:unsent, set_aside_key)

live saved =
  storage.slot(storage_key, @examples, area: :unsent, on.outside_change: follow_other_tab())

// Undo brings back a whole register, so it mustn't reach past another tab's change.
fn follow_other_tab() {
  @history.clear()
  @set_aside = Storage.get(:unsent, set_aside_key)
}

pub live has_save_failed = @saved.has_failed
pub live is_unreadable = @saved.is_unreadable
pub live can_undo = @history.can_undo()
pub live can_redo = @history.can_redo()
pub live register = @saved.value

pub live standings = @register.all_papers().map(papers => standing_in(@register, papers, @today))

pub fn money(amount: Money) -> Text { locale.money(amount, @register.currency.code) }

pub fn clause(stated: Clauses, topic: Topic) -> Text {
  words.clause(stated, topic, @register.currency) else ""
}

pub fn standing(id: Int) -> Standing? { @standings.first_where(it => it.id == id) }

pub fn saved_text() -> Text { Storage.get(:unsent, storage_key) else "" }

pub fn discard_set_aside() {
  if Storage.set(:unsent, set_aside_key, none) { @set_aside = none }
}

// Ids are random, so that two tabs, or a backup and the register, don't give out the same one.
pub fn new_id() -> Int { Random.below(1 << 50) }

pub fn apply(change: Change, message: Str) {
  before = copy @register
  @saved.change(it => it.apply(change)) catch _ {
    toasts.show("That contract has been deleted, so nothing was changed.", kind: :error)
    return
  }

  @set_aside = Storage.get(:unsent, set_aside_key)
  if before != @register { @history.record(before) }
  if not @saved.has_failed { toasts.show(message, kind: :success) }
}

// After a failed save this tab doesn't hear the others, and `set` would erase what they've saved.
fn bring_back(version: Register) { @saved.change(it => it = copy version) }

pub fn undo_last() {
  var earlier = copy @register
  if not @history.undo(edit earlier) { return }
  bring_back(earlier)
  toasts.show("Undone.")
}

pub fn redo_last() {
  var later = copy @register
  if not @history.redo(edit later) { return }
  bring_back(later)
  toasts.show("Redone.")
}

pub fn orders_under(agreement_id: Int) -> List<Standing> {
  @standings.filter(it => it.papers.master.id == agreement_id and it.papers.order is not none)
}
