// Reads the coordinator's stock count from JSON, and refuses one that doesn't make sense.
import json { Json }
import time { Date }
import ./legacy { HeadCount, People }
import ./supplies { Batch, Food, Goods, Item, KcalPerKg, SackKg, max_amount }
import ./transfers { Transfer }

pub const last_date = Date { year: 9999, month: 12, day: 31 }

pub type Atoll {
  pub readonly date: Date,
  pub readonly days_to_ship: Size,
  pub readonly request_food: Food,
  pub readonly sack_kg: SackKg?,  // It's the requested food's, since no other's has any effect.
  pub readonly islets: List<Islet>,
  pub readonly plan: List<Transfer>,
}
  // Supplies on another islet are never counted, unless a planned transfer brings them.
  claim every islet in @islets { islet.follows(@plan) }
  claim every transfer in @plan { transfer.is_in_time(@days_to_ship) }
  claim @days_to_ship <= time.days_between(@date, last_date)

pub data Islet {
  name: Text,
  people: People,
  counted: List<Goods>,   // What's on the islet on day 0.
  supplies: List<Goods>,  // What it can count on, with the planned transfers.
}

pub spec fn Islet.follows(self, plan: [Transfer]) -> Bool {
  transfers.has_only_its_own(@supplies, @name, @counted, plan)
    and transfers.keeps_its_promises(@supplies, @name, @counted, plan)
    and transfers.adds_up(@supplies, @name, @counted, plan)
}

pub data Invalid { message: Text }

// These types are the file's format. Amounts are in kilograms or litres, with three places, so a
// Decimal's units are grams or millilitres.
type Name = Text
  where not it.is_blank() and not it.chars.any(c => c.is_unsafe_to_print()),
    "must be printable, and not blank"

type Quantity = Decimal(3) where 0 <= it <= 1_000_000_000
type LitresPerKg = Decimal(3) where 0 <= it <= 100

data Survey is Json {
  date: Date,
  next_ship: Date,
  foods: List<FoodEntry>,
  request_food: Name,
  islets: List<IsletEntry>,
  transfers: List<TransferEntry> = [],
}

// The cooking needs have no default, since forgetting one would lengthen the estimate.
data FoodEntry {
  name: Name,
  kcal_per_kg: KcalPerKg,
  water_per_kg: LitresPerKg,
  fuel_per_kg: LitresPerKg,
  sack_kg: SackKg?,
}

data IsletEntry {
  name: Name,
  adults: HeadCount,
  children: HeadCount,
  under_fives: HeadCount,
  stock: List<StockEntry>,
}

data StockEntry { item: Name, amount: Quantity, use_by: Date? }

data TransferEntry {
  from: Name,
  to: Name,
  arrives: Date,
  item: Name,
  amount: Quantity,
  use_by: Date?,
}

// Turns the names and dates in the file into items and days.
type Catalog { date: Date, items: Map<Text, Item> }

fn Catalog.new(date: Date, foods: [FoodEntry]) -> Catalog {
  var items = Map.of([Item.water, Item.fuel], item => ("{item.label()}", item))
  for index, entry in foods {
    if items.has(entry.name) {
      fail Invalid { message: "foods[{index}]: there's already an item named {entry.name}" }
    }

    items[entry.name] = :food(Food {
      name: entry.name,
      kcal_per_kg: entry.kcal_per_kg,
      cooking_water: entry.water_per_kg.units,
      cooking_fuel: entry.fuel_per_kg.units,
    })
  }

  Catalog { date, items }
}

fn Catalog.batch(self, place: Str, name: Str, use_by: Date?) -> Batch {
  item = @items.get(name)
    else fail Invalid { message: "{place}: {name} isn't water, fuel or one of the foods" }
  if item is :food(_) and use_by is none {
    fail Invalid { message: "{place}: {name} needs a use_by date" }
  }

  Batch { item, use_by: use_by.map(last => time.days_between(@date, last)) }
}

fn islet_names(entries: [IsletEntry]) -> Set<Text> {
  if entries.is_empty() { fail Invalid { message: "islets: there are none" } }

  var names = Set<Text>()
  for index, entry in entries {
    if not names.add(entry.name) {
      fail Invalid { message: "islets[{index}]: there's already an islet named {entry.name}" }
    }
  }

  names
}

fn read_plan(survey: Survey, catalog: Catalog, islets: Set<Text>) -> List<Transfer> {
  claim if succeeds {
    every transfer in result {
      transfer.is_in_time(time.days_between(survey.date, survey.next_ship))
    }
  }

  var plan = List<Transfer>()
  for index, entry in survey.transfers {
    place = "transfers[{index}]"
    for name in [entry.from, entry.to] {
      if not islets.has(name) {
        fail Invalid { message: "{place}: there's no islet named {name}" }
      }
    }

    if entry.from == entry.to {
      fail Invalid { message: "{place}: it goes from an islet to itself" }
    }

    arrives = time.days_between(survey.date, entry.arrives)
    if arrives < 0 {
      fail Invalid { message: "{place}: it arrives before the date of the count" }
    }

    batch = catalog.batch(place, entry.item, entry.use_by)
    if arrives > time.days_between(survey.date, survey.next_ship) {
      fail Invalid {
        message: "{place}: it arrives after the day of the next ship, {survey.next_ship}",
      }
    }

    if entry.use_by is some(last) and arrives > time.days_between(catalog.date, last) {
      fail Invalid { message: "{place}: it arrives after its use_by date, {last}" }
    }

    goods = Goods { batch, amount: entry.amount.units, arrives }
    plan.push(Transfer { from: entry.from, to: entry.to, goods })
  }

  plan
}

fn read_islets(entries: [IsletEntry], catalog: Catalog, plan: [Transfer]) -> List<Islet> {
  claim if succeeds {
    every islet in result { islet.follows(plan) }
  }

  var islets = List<Islet>(), total = 0
  for index, entry in entries {
    var counted = List<Goods>()
    for position, line in entry.stock {
      place = "islets[{index}].stock[{position}]"
      total += line.amount.units
      if total > max_amount {
        fail Invalid { message: "{place}: the atoll's stock is over a billion kg and litres" }
      }

      batch = catalog.batch(place, line.item, line.use_by)
      counted.push(Goods { batch, amount: line.amount.units })
    }

    available = transfers.supplies_of(entry.name, counted, plan) catch e {
      problem = "{entry.name} has too little of that item with that use_by date"
      fail Invalid { message: "transfers[{e.index}]: {problem}" }
    }

    people = People {
      adults: entry.adults,
      children: entry.children,
      under_fives: entry.under_fives,
    }

    islets.push(Islet { name: entry.name, people, counted, supplies: available })
  }

  islets
}

pub fn read(source: [u8]) -> Atoll {
  // It's strict so that a misspelled use_by can't make something keep forever.
  survey = json.decode_strict<Survey>(source) catch e { fail Invalid { message: "{e}" } }
  days_to_ship = Size.of(time.days_between(survey.date, survey.next_ship))
    else fail Invalid { message: "next_ship: it's before the date of the count" }
  catalog = Catalog(survey.date, survey.foods)
  some(:food(request_food)) = catalog.items.get(survey.request_food)
    else fail Invalid { message: "request_food: {survey.request_food} isn't one of the foods" }
  sack_kg = survey.foods.first_where(entry => entry.name == survey.request_food)?.sack_kg
  plan = read_plan(survey, catalog, islet_names(survey.islets))
  islets = read_islets(survey.islets, catalog, plan)
  Atoll { date: survey.date, days_to_ship, request_food, sack_kg, islets, plan }
}

// Returns the atoll as it would be read with these at the end of the file's transfers. Their
// senders must have the goods.
pub fn Atoll.with_transfers(take self, more: [Transfer]) -> Atoll {
  proved require every transfer in more { transfer.is_in_time(@days_to_ship) }
  claim result.plan == old @plan + more and result.days_to_ship == old @days_to_ship
  claim result.islets.size == (old @islets).size

  plan = @plan + more
  islets = @islets.map(islet => Islet { ..islet, supplies: islet.supplies_under(plan) })
  Atoll { ..self, islets, plan }
}

pub fn Islet.supplies_under(self, plan: [Transfer]) -> List<Goods> {
  claim Islet { ..self, supplies: result }.follows(plan)

  transfers.supplies_of(@name, @counted, plan) catch _ { panic("an islet only sends what it has") }
}
