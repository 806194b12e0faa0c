// Adds up what became of each item on an islet.
import ./lots { Lot }
import ./supplies { Amount, Item }
import ./survey { Islet }
import ./transfers { Transfer }

pub data Account {
  item: Item,
  opening: Amount,
  sent: Amount,
  received: Amount,
  used: Amount,
  spoiled: Amount,
  left: Amount,
}

fn account(item: Item, islet: Islet, plan: [Transfer], stock: [Lot]) -> Account {
  Account {
    item,
    opening: islet.counted.sum(goods => goods.amount_of(item)),
    sent: plan.sum(move => if move.from == islet.name { move.goods.amount_of(item) } else { 0 }),
    received: plan.sum(move => if move.to == islet.name { move.goods.amount_of(item) } else { 0 }),
    used: stock.sum(lot => if lot.is_of(item) { lot.used } else { 0 }),
    spoiled: stock.sum(lot => if lot.is_of(item) { lot.spoiled } else { 0 }),
    left: stock.sum(lot => if lot.is_of(item) { lot.left } else { 0 }),
  }
}

// Returns the accounts of water, fuel and each food that the islet has or is sent.
pub fn of_islet(islet: Islet, plan: [Transfer], stock: [Lot]) -> List<Account> {
  var items: List<Item> = [:water, :fuel]
  for goods in islet.supplies { items.push_unique(goods.batch.item) }
  items.map(item => account(item, islet, plan, stock))
}
