// Decides which goods an islet can count on. Islets affect each other only through this module.
import ./supplies { Batch, Goods }

pub data Transfer { from: Text, to: Text, goods: Goods }

// The transfer at this index takes more than its sender has left.
pub data Overdrawn { index: Int }

// Takes the goods out of the stock, and returns false if there weren't enough.
fn set_aside(edit stock: [Goods], promised: Goods) -> Bool {
  var missing = promised.amount
  for edit goods in stock {
    if goods.batch != promised.batch { continue }
    amount = min(missing, goods.amount)
    goods.amount -= amount
    missing -= amount
  }

  missing == 0
}

// Returns the islet's own stock, less all that it has promised, and then what it's to receive.
pub fn supplies_of(islet: Str, counted: [Goods], plan: [Transfer]) -> List<Goods> {
  var kept = copy counted
  for index, transfer in plan {
    if transfer.from == islet and not set_aside(edit kept, transfer.goods) {
      fail Overdrawn { index }
    }
  }

  kept + plan.filter(transfer => transfer.to == islet).map(transfer => transfer.goods)
}
