// Keeps the account of each lot of goods. No other module can change one.
import ./supplies { Amount, Day, Goods, Item }

pub type Lot {
  pub readonly goods: Goods,
  pub readonly used: Amount = 0,
  pub readonly spoiled: Amount = 0,
  pub readonly left: Amount,
}
  // Opening stock always equals stock used, spoiled and left over.
  claim @goods.amount == @used + @spoiled + @left

pub fn Lot.new(take goods: Goods) -> Lot { Lot { left: goods.amount, goods } }

pub fn Lot.is_of(self, item: Item) -> Bool { @goods.batch.item == item }

fn Lot.is_expired(self, day: Day) -> Bool { @goods.batch.use_by is some(last) and last < day }

// Returns how much of the lot can be used on this day.
pub fn Lot.usable(self, day: Day) -> Amount {
  if day < @goods.arrives or @is_expired(day) { 0 } else { @left }
}

// This is the only way to use anything, so its rules hold for the whole program.
pub fn Lot.use(edit self, amount: Amount, day: Day) {
  proved require amount <= @left

  // Nothing is used before it arrives, or after its use-by day.
  proved require if amount > 0 { day >= @goods.arrives }
  proved require if amount > 0 and @goods.batch.use_by is some(last) { day <= last }

  @used += amount
  @left -= amount
}

fn Lot.spoil_if_expired(edit self, day: Day) {
  if @is_expired(day) {
    @spoiled += @left
    @left = 0
  }
}

// Returns a lot for each of the goods, with the first to expire first and those that keep last.
// Ties stay in the order given.
pub fn in_expiry_order(stock: [Goods]) -> List<Lot> {
  var lots = stock.map(goods => Lot(goods))
  lots.sort_by(lot => lot.goods.batch.use_by else Int.max_value())
  lots
}

// Returns how much of an item can be used on this day.
pub fn usable(lots: [Lot], item: Item, day: Day) -> Amount {
  lots.sum(lot => if lot.is_of(item) { lot.usable(day) } else { 0 })
}

// Uses up to `wanted` of an item, from the first lots that have any, and returns how much it got.
pub fn draw(edit lots: [Lot], item: Item, wanted: Amount, day: Day) -> Amount {
  var missing = wanted
  for edit lot in lots {
    if not lot.is_of(item) { continue }
    amount = min(missing, lot.usable(day))
    lot.use(amount, day)
    missing -= amount
  }

  wanted - missing
}

pub fn spoil_expired(edit lots: [Lot], day: Day) {
  for edit lot in lots { lot.spoil_if_expired(day) }
}
