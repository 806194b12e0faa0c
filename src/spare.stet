// Works out what an islet could send on a boat.
import ./larder
import ./supplies { Batch, Day, Goods, Needs, whole_unit }
import ./survey { Islet }

// Returns the islet's own goods that it hasn't promised and wouldn't use before the ship, to arrive
// on the day `boat`. There's a line for each batch, in the order of the count.
pub fn of_islet(islet: Islet, needs: Needs, boat: Day, ship: Size) -> List<Goods> {
  claim every goods in result { goods.arrives == boat and goods.is_good_on(boat) }

  at_ship = larder.on_morning_of(ship, needs, islet.supplies)
  if at_ship.first_shortage is not none { return [] }

  var unused = Map<Batch, Int>()
  for goods in islet.supplies[..islet.counted.size] {
    unused.get_or_insert(goods.batch, 0) += goods.amount
  }

  // What it receives of a batch is only used once its own has gone.
  for lot in at_ship.stock { unused.get_or_insert(lot.goods.batch, 0) -= lot.used }

  var lines = List<Goods>()
  for batch, amount in unused {
    if amount < whole_unit or (batch.use_by is some(last) and last < boat) { continue }
    lines.push(Goods { batch, amount: amount - amount % whole_unit, arrives: boat })
  }

  lines
}
