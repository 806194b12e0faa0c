// Keeps the account of each lot of goods. No other module can change one.
import ./supplies { Amount, Day, Goods, Item }

pub type Lot {
  pub readonly goods: Goods,
  pub readonly used: Amount = 0,
  pub readonly spoiled: Amount = 0,
  pub readonly left: Amount,
}
  // Opening stock always equals stock used, spoiled and left over.
  claim @goods.amount == @used + @spoiled + @left

pub fn Lot.new(take goods: Goods) -> Lot { Lot { left: goods.amount, goods } }

pub fn Lot.is_of(self, item: Item) -> Bool { @goods.batch.item == item }

fn Lot.is_expired(self, day: Day) -> Bool { @goods.batch.use_by is some(last) and last < day }

// Returns how much of the lot can be used on this day.
pub fn Lot.usable(self, day: Day) -> Amount {
  claim result == if @goods.is_good_on(day) { @left } else { 0 }

  if day < @goods.arrives or @is_expired(day) { 0 } else { @left }
}

// This is the only way to use anything, so its rules hold for the whole program.
pub fn Lot.use(edit self, amount: Amount, day: Day) {
  proved require amount <= @left

  // Nothing is used before it arrives, or after its use-by day.
  proved require if amount > 0 { day >= @goods.arrives }
  proved require if amount > 0 and @goods.batch.use_by is some(last) { day <= last }

  @used += amount
  @left -= amount
}

fn Lot.spoil_if_expired(edit self, day: Day) {
  if @is_expired(day) {
    @spoiled += @left
    @left = 0
  }
}

// These terms are for claims. Energy, and what it takes to cook, are in thousandths of a kcal or a
// millilitre.
pub spec fn used_of(lots: [Lot], item: Item) -> Int {
  lots.sum(lot => if lot.goods.batch.item == item { lot.used } else { 0 })
}

pub spec fn at_hand(lots: [Lot], item: Item, day: Day) -> Int {
  lots.sum(lot => if lot.is_of(item) { lot.usable(day) } else { 0 })
}

pub spec fn energy_eaten(lots: [Lot]) -> Int {
  lots.sum(lot => if lot.goods.batch.item is :food(food) { lot.used * food.kcal_per_kg } else { 0 })
}

pub spec fn energy_at_hand(lots: [Lot], day: Day) -> Int {
  lots.sum(lot => if lot.goods.is_good_on(day) { lot.goods.energy_in(lot.left) } else { 0 })
}

pub spec fn water_to_cook(lots: [Lot]) -> Int {
  lots.sum(lot => if lot.goods.batch.item is :food(food) {
    lot.used * food.cooking_water
  } else {
    0
  })
}

pub spec fn fuel_to_cook(lots: [Lot]) -> Int {
  lots.sum(lot => if lot.goods.batch.item is :food(food) {
    lot.used * food.cooking_fuel
  } else {
    0
  })
}

pub spec fn same_food_eaten(before: [Lot], after: [Lot]) -> Bool {
  energy_eaten(after) == energy_eaten(before)
    and water_to_cook(after) == water_to_cook(before)
    and fuel_to_cook(after) == fuel_to_cook(before)
}

pub spec fn nothing_spoiled(before: [Lot], after: [Lot]) -> Bool {
  after.size == before.size and every i in 0..before.size { after[i].spoiled == before[i].spoiled }
}

// They're lots of the same goods, and any that was used had arrived by this day, and hadn't
// expired.
pub spec fn used_only_in_date(before: [Lot], after: [Lot], day: Day) -> Bool {
  after.size == before.size and every i in 0..before.size {
    after[i].goods == before[i].goods
      and after[i].used >= before[i].used
      and (after[i].used == before[i].used
        or before[i].goods.arrives <= day <= (before[i].goods.batch.use_by else day))
  }
}

pub spec fn is_in_expiry_order(lots: [Lot]) -> Bool {
  every j in 0..lots.size {
    every i in 0..j { lots[i].goods.last_day() <= lots[j].goods.last_day() }
  }
}

// Returns a lot for each of the goods, with the first to expire first and those that keep last.
// Ties stay in the order given.
pub fn in_expiry_order(stock: [Goods]) -> List<Lot> {
  claim is_permutation(result.map(lot => lot.goods), stock)
  claim every lot in result { lot.used == 0 }
  claim is_in_expiry_order(result)

  var lots = stock.map(goods => Lot(goods))
  lots.sort_by(lot => lot.goods.batch.expiry())
  lots
}

// Returns how much of an item can be used on this day.
pub fn usable(lots: [Lot], item: Item, day: Day) -> Amount {
  claim result == at_hand(lots, item, day)

  lots.sum(lot => if lot.is_of(item) { lot.usable(day) } else { 0 })
}

// Uses up to `wanted` of an item, from the first lots that have any, and returns how much it got.
pub fn draw(edit lots: [Lot], item: Item, wanted: Amount, day: Day) -> Amount {
  claim result == min(wanted, at_hand(old lots, item, day))
  claim used_of(lots, item) == used_of(old lots, item) + result
  claim at_hand(lots, item, day) == at_hand(old lots, item, day) - result
  claim every other: Item {
    if other != item {
      used_of(lots, other) == used_of(old lots, other)
        and at_hand(lots, other, day) == at_hand(old lots, other, day)
    }
  }

  claim every i in 0..lots.size {
    if not lots[i].is_of(item) { lots[i] == (old lots)[i] }
  }

  claim if item is not :food(_) {
    same_food_eaten(old lots, lots) and energy_at_hand(lots, day) == energy_at_hand(old lots, day)
  }

  claim used_only_in_date(old lots, lots, day) and nothing_spoiled(old lots, lots)

  var missing = wanted
  for edit lot in lots {
    if not lot.is_of(item) { continue }
    amount = min(missing, lot.usable(day))
    lot.use(amount, day)
    missing -= amount
  }

  wanted - missing
}

pub fn spoil_expired(edit lots: [Lot], day: Day) {
  claim every item: Item { used_of(lots, item) == used_of(old lots, item) }
  claim same_food_eaten(old lots, lots)
  claim lots.size == (old lots).size and every i in 0..lots.size {
    lots[i].goods == (old lots)[i].goods and lots[i].used == (old lots)[i].used
  }

  claim every i in 0..lots.size {
    if lots[i].goods.expires_before(day) {
      lots[i].left == 0
    } else {
      lots[i].spoiled == (old lots)[i].spoiled
    }
  }

  for edit lot in lots { lot.spoil_if_expired(day) }
}
