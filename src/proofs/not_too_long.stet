// Shows that an estimate isn't too long.
part of larder

spec fn Larder.days_supplied(self) -> Int { @first_shortage?.day else @day }

spec fn water_used_during(stock: [Lot], from: Int, to: Int) -> Int {
  stock.sum(lot => if lot.goods.batch.item == :water and lot.goods.is_good_during(from, to) {
    lot.used
  } else {
    0
  })
}

spec fn eaten_during(stock: [Lot], from: Int, to: Int) -> Int {
  stock.sum(lot => if lot.goods.is_good_during(from, to) {
    lot.goods.energy_in(lot.used)
  } else {
    0
  })
}

// The days in `from..to` that have been supplied so far were supplied from goods good at that time.
spec fn Larder.has_supplied(self, from: Int, to: Int) -> Bool {
  days = max(min(to, @days_supplied()) - from, 0)
  days * @needs.drinking_ml <= water_used_during(@stock, from, to)
    and days * @needs.kcal * 1000 <= eaten_during(@stock, from, to)
}

spec fn Larder.has_supplied_each_run(self) -> Bool {
  every from: Size {
    every to: Size { @has_supplied(from, to) }
  }
}

proof fn a_day_counts_in_its_run(before: [Lot], after: [Lot], day: Day, from: Int, to: Int) {
  require used_only_in_date(before, after, day)
  claim water_used_during(after, from, to) - water_used_during(before, from, to)
    >= if from <= day < to { used_of(after, :water) - used_of(before, :water) } else { 0 }
  claim eaten_during(after, from, to) - eaten_during(before, from, to)
    >= if from <= day < to { energy_eaten(after) - energy_eaten(before) } else { 0 }

  last = before.size - 1
  if last >= 0 {
    a_day_counts_in_its_run(before[..last], after[..last], day, from, to)
  }
}

proof fn a_day_extends_each_run(morning: Larder, next: Larder) {
  require morning.has_supplied_each_run() and morning.first_shortage is none
  require next.needs == morning.needs and used_only_in_date(morning.stock, next.stock, morning.day)
  require next.days_supplied() == morning.day
    or (next.days_supplied() == morning.day + 1
      and used_of(next.stock, :water) - used_of(morning.stock, :water) >= next.needs.drinking_ml
      and energy_eaten(next.stock) - energy_eaten(morning.stock) >= next.needs.kcal * 1000)
  claim next.has_supplied_each_run()

  prove every from: Size {
    every to: Size { next.has_supplied(from, to) }
  } by {
    prove morning.has_supplied(from, to)
    a_day_counts_in_its_run(morning.stock, next.stock, morning.day, from, to)
  }
}

proof fn a_run_uses_no_more_than_it_has(larder: Larder, stock: [Goods], from: Int, to: Int) {
  require larder.holds(stock)
  claim water_used_during(larder.stock, from, to) <= total_during(stock, :water, from, to)
  claim eaten_during(larder.stock, from, to) <= energy_during(stock, from, to)

  held = larder.stock.map(lot => lot.goods)
  prove water_used_during(larder.stock, from, to) <= total_during(held, :water, from, to)
  prove eaten_during(larder.stock, from, to) <= energy_during(held, from, to)
}

proof fn each_run_is_covered(larder: Larder, stock: [Goods]) {
  require larder.holds(stock) and larder.has_supplied_each_run()
  claim is_covered(larder.days_supplied(), larder.needs, stock)

  prove every to in 0..=larder.days_supplied() {
    every from in 0..to {
      (to - from) * larder.needs.drinking_ml <= total_during(stock, :water, from, to)
        and (to - from) * larder.needs.kcal * 1000 <= energy_during(stock, from, to)
    }
  } by {
    a_run_uses_no_more_than_it_has(larder, stock, from, to)
  }
}
