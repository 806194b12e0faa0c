// Adds up what became of each item on an islet.
import ./larder { Larder }
import ./lots { Lot, used_of }
import ./supplies { Amount, Goods, Item, total_of }
import ./survey { Islet }
import ./transfers { Transfer, sent_by, sent_to }

// A row of the report. No other module can make or change one.
pub type Account {
  pub readonly item: Item,
  pub readonly opening: Amount,
  pub readonly sent: Amount,
  pub readonly received: Amount,
  pub readonly used: Amount,
  pub readonly spoiled: Amount,
  pub readonly left: Amount,
}
  // Opening stock, with its transfers, always equals stock used, spoiled and left over.
  claim @opening - @sent + @received == @used + @spoiled + @left

spec fn unused(lot: Lot, item: Item) -> Int {
  if lot.goods.batch.item == item { lot.goods.amount - lot.used } else { 0 }
}

// Each column holds what its heading says. Whatever wasn't used is spoiled if it has expired, and
// left over if it hasn't.
pub spec fn Account.is_true_of(self, islet: Islet, plan: [Transfer], closing: Larder) -> Bool {
  @opening == total_of(islet.counted, @item)
    and @sent == sent_by(islet.name, plan, @item)
    and @received == sent_to(islet.name, plan, @item)
    and @used == used_of(closing.stock, @item)
    and @spoiled == closing.stock.sum(lot => if lot.goods.expires_before(closing.day) {
      unused(lot, @item)
    } else {
      0
    })
    and @left == closing.stock.sum(lot => if lot.goods.expires_before(closing.day) {
      0
    } else {
      unused(lot, @item)
    })
}

proof fn lots_add_up(closing: Larder, stock: [Goods], item: Item) {
  require closing.holds(stock)
  claim total_of(stock, item)
    == used_of(closing.stock, item)
      + closing.stock.sum(lot => if lot.is_of(item) { lot.spoiled } else { 0 })
      + closing.stock.sum(lot => if lot.is_of(item) { lot.left } else { 0 })

  held = closing.stock.map(lot => lot.goods)
  permutation_sum(held, stock, goods => if goods.batch.item == item { goods.amount } else { 0 })
  prove total_of(held, item)
    == closing.stock.sum(lot => if lot.is_of(item) { lot.goods.amount } else { 0 })
}

fn account(item: Item, islet: Islet, plan: [Transfer], closing: Larder) -> Account {
  proved require islet.follows(plan) and closing.holds(islet.supplies)
  claim result.item == item and result.is_true_of(islet, plan, closing)

  stock = closing.stock
  proof lots_add_up(closing, islet.supplies, item)
  Account {
    item,
    opening: islet.counted.sum(goods => goods.amount_of(item)),
    sent: plan.sum(move => if move.from == islet.name { move.goods.amount_of(item) } else { 0 }),
    received: plan.sum(move => if move.to == islet.name { move.goods.amount_of(item) } else { 0 }),
    used: stock.sum(lot => if lot.is_of(item) { lot.used } else { 0 }),
    spoiled: stock.sum(lot => if lot.is_of(item) { lot.spoiled } else { 0 }),
    left: stock.sum(lot => if lot.is_of(item) { lot.left } else { 0 }),
  }
}

pub spec fn lists_each_once(items: [Item], stock: [Goods]) -> Bool {
  (every goods in stock { items.has(goods.batch.item) })
    and every item in items { items.count_of(item) == 1 }
}

// Returns water, fuel and each food in the stock.
fn items_in(stock: [Goods]) -> List<Item> {
  claim lists_each_once(result, stock)

  var items: List<Item> = [:water, :fuel]
  for goods in stock { items.push_unique(goods.batch.item) }

  items
}

// Returns an account of each item that the islet has or is sent.
pub fn of_islet(islet: Islet, plan: [Transfer], closing: Larder) -> List<Account> {
  proved require islet.follows(plan) and closing.holds(islet.supplies)
  claim every row in result { row.is_true_of(islet, plan, closing) }
  claim lists_each_once(result.map(row => row.item), islet.supplies)

  items = items_in(islet.supplies)
  var rows = List<Account>()
  for item in items { rows.push(account(item, islet, plan, closing)) }

  rows
}
