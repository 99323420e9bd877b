// What a cancellation would do, before it's saved.
import time { Date }
import ./contracts { Cancellation }
import ./register { Register }
import ./standings { Standing, standing_in, standing_of }

// Returns where a contract would stand after this cancellation, and then each order under it.
pub fn if_canceled(
  take register: Register,
  id: Int,
  cancellation: Cancellation,
  today: Date,
) -> List<Standing> {
  // A preview is worked out as a saved contract is, by the register's own holidays.
  claim every standing in result {
    standing == standing_of(standing.papers, old register.calendar, today, orders: standing.orders)
  }

  register.apply(:update(id, :cancel(cancellation))) catch _ { return [] }
  prove identical(register.calendar, old register.calendar)
  var affected = List<Standing>()
  for papers in register.all_papers().filter(it => it.contract().id == id or it.master.id == id) {
    invariant every it in affected {
      it == standing_of(it.papers, register.calendar, today, orders: it.orders)
    }

    affected.push(standing_in(register, papers, today))
  }

  affected
}
