// Decides which goods an islet can count on. Islets affect each other only through this module.
import ./supplies { Batch, Goods, Item, total_of }

pub data Transfer { from: Text, to: Text, goods: Goods }

// It has arrived by the day of the ship, and was still good when it did.
pub spec fn Transfer.is_in_time(self, ship: Int) -> Bool {
  @goods.arrives <= ship and @goods.is_good_on(@goods.arrives)
}

// They arrive on this morning, and are still good then.
pub spec fn all_arrive_on(day: Int, lines: [Transfer]) -> Bool {
  every line in lines { line.goods.arrives == day and line.goods.is_good_on(day) }
}

// The transfer at this index takes more than its sender has left.
pub data Overdrawn { index: Int }

spec fn total(stock: [Goods], batch: Batch) -> Int {
  stock.sum(goods => if goods.batch == batch { goods.amount } else { 0 })
}

spec fn promised_by(islet: Str, plan: [Transfer], batch: Batch) -> Int {
  plan.sum(transfer => if transfer.from == islet and transfer.goods.batch == batch {
    transfer.goods.amount
  } else {
    0
  })
}

pub spec fn sent_by(islet: Str, plan: [Transfer], item: Item) -> Int {
  plan.sum(move => if move.from == islet and move.goods.batch.item == item {
    move.goods.amount
  } else {
    0
  })
}

pub spec fn sent_to(islet: Str, plan: [Transfer], item: Item) -> Int {
  plan.sum(move => if move.to == islet and move.goods.batch.item == item {
    move.goods.amount
  } else {
    0
  })
}

// The islet has as much of each item as was counted there, less what it sends, plus what it's sent.
pub spec fn adds_up(stock: [Goods], islet: Str, counted: [Goods], plan: [Transfer]) -> Bool {
  every item: Item {
    total_of(stock, item)
      == total_of(counted, item) - sent_by(islet, plan, item) + sent_to(islet, plan, item)
  }
}

// They're the same lines of the count, and none has grown.
spec fn is_part_of(kept: [Goods], counted: [Goods]) -> Bool {
  kept.size == counted.size and every i in 0..kept.size {
    kept[i].batch == counted[i].batch
      and kept[i].arrives == counted[i].arrives
      and kept[i].amount <= counted[i].amount
  }
}

// Takes the goods out of the stock, and returns false if there weren't enough.
fn set_aside(edit stock: [Goods], promised: Goods) -> Bool {
  claim result == (promised.amount <= total(old stock, promised.batch))
  claim if result {
    total(stock, promised.batch) == total(old stock, promised.batch) - promised.amount
  }

  claim every other: Batch {
    if other != promised.batch { total(stock, other) == total(old stock, other) }
  }

  claim is_part_of(stock, old stock)
  claim if result {
    every item: Item {
      total_of(stock, item)
        == total_of(old stock, item) - if item == promised.batch.item { promised.amount } else { 0 }
    }
  }

  var missing = promised.amount
  for at, edit goods in stock {
    invariant missing == max(promised.amount - total((old stock)[..at], promised.batch), 0)
    invariant total(stock, promised.batch)
      == total(old stock, promised.batch) - (promised.amount - missing)
    invariant every item: Item {
      total_of(stock, item)
        == total_of(old stock, item)
          - if item == promised.batch.item { promised.amount - missing } else { 0 }
    }

    if goods.batch != promised.batch { continue }
    amount = min(missing, goods.amount)
    goods.amount -= amount
    missing -= amount
  }

  missing == 0
}

// The islet has nothing but its own goods and the transfers that are planned to it.
pub spec fn has_only_its_own(
  stock: [Goods],
  islet: Str,
  counted: [Goods],
  plan: [Transfer],
) -> Bool {
  stock.size >= counted.size
    and is_part_of(stock[..counted.size], counted)
    and stock[counted.size..]
      == plan.filter(transfer => transfer.to == islet).map(transfer => transfer.goods)
}

// The sender loses just what it has promised, so nothing is counted on two islets.
pub spec fn keeps_its_promises(
  stock: [Goods],
  islet: Str,
  counted: [Goods],
  plan: [Transfer],
) -> Bool {
  stock.size >= counted.size and every batch: Batch {
    total(stock[..counted.size], batch) == total(counted, batch) - promised_by(islet, plan, batch)
  }
}

// Returns the islet's own stock, less all that it has promised, and then what it's to receive.
pub fn supplies_of(islet: Str, counted: [Goods], plan: [Transfer]) -> List<Goods> {
  claim if succeeds { has_only_its_own(result, islet, counted, plan) }
  claim if succeeds { keeps_its_promises(result, islet, counted, plan) }
  claim if succeeds { adds_up(result, islet, counted, plan) }
  claim if fails {
    any batch: Batch { promised_by(islet, plan, batch) > total(counted, batch) }
  }

  var kept = copy counted
  for index, transfer in plan {
    invariant every batch: Batch {
      total(kept, batch) == total(counted, batch) - promised_by(islet, plan[..index], batch)
    }

    invariant every item: Item {
      total_of(kept, item) == total_of(counted, item) - sent_by(islet, plan[..index], item)
    }

    if transfer.from == islet and not set_aside(edit kept, transfer.goods) {
      fail Overdrawn { index }
    }
  }

  kept + plan.filter(transfer => transfer.to == islet).map(transfer => transfer.goods)
}
