// Stock counts for tests to draw. There are few names and days, so that they often meet and tie.
import time { Date }
import ./count_file { CountFile, FileFood, FileIslet, FileLot, FileTransfer }

pub type IsletName = north | south | east
pub type Few = Int where 0 <= it <= 9
pub type Heads = Int where 0 <= it <= 2
pub type Sack = Int where 1 <= it <= 25

pub table Stocked | kcal_per_kg: Int | ml_of_water: Int | ml_of_fuel: Int {
  water           | 0                | 0                | 0
  fuel            | 0                | 0                | 0
  rice            | 3600             | 2000             | 100
  fish            | 2000             | 0                | 0
  milk            | 4900             | 7500             | 0
}

pub fn Stocked.is_food(self) -> Bool { @kcal_per_kg > 0 }

// A line of the count. Some of it may be promised to another islet.
pub data Line {
  islet: IsletName,
  item: Stocked,
  units: u8,
  date: Few,
  is_dated: Bool,  // Food is dated even if this is false.
  promise: Promise?,
}

pub data Promise { to: IsletName, units: u8, arrives: Few }

// A unit isn't a round number of grams or millilitres, so that all three decimal places are used.
const unit = 257

pub fn Line.amount(self) -> Size { Int(@units) * unit }

// A `date` of 0 or 1 has passed by the day of the count.
pub fn Line.use_by(self) -> Int? {
  if @item.is_food() or @is_dated { @date - 2 } else { none }
}

pub data Shipment { line: Line, to: IsletName, amount: Size, arrives: Int }

pub fn Line.shipment(self) -> Shipment? {
  promise = try @promise
  if promise.to == @islet { return none }
  amount = Int(min(promise.units, @units)) * unit
  Shipment { line: self, to: promise.to, amount, arrives: promise.arrives }
}

// Each islet has some water and food of its own, or most would be short on the first day.
pub data Village {
  adults: Heads,
  children: Heads,
  under_fives: Heads,
  water: u8,
  fuel: Few,
  rice: u8,
  fish: u8,
}

pub data Count {
  ship: Few,
  asks_for_fish: Bool,
  rice_sack_kg: Sack? = none,
  villages: [Village; 3],
  lines: List<Line>,
}

pub fn Count.request_food(self) -> Stocked {
  if @asks_for_fish { :fish } else { :rice }
}

pub fn Count.sack_kg(self, food: Stocked) -> Sack? {
  if food is :rice { @rice_sack_kg } else { none }
}

pub fn Count.stock_on(self, islet: IsletName) -> List<Line> {
  village = @villages[Int(islet)]
  basics: List<(Stocked, u8, Few)> = [
    (:water, village.water, 0),
    (:fuel, u8(village.fuel), 0),
    (:rice, village.rice, 9),
    (:fish, village.fish, 5),
  ]
  basics.map(((item, units, date)) => Line {
    islet,
    item,
    units,
    date,
    is_dated: false,
    promise: none,
  }) + @lines.filter(line => line.islet == islet)
}

pub fn Count.shipments(self) -> List<Shipment> { @lines.filter_map(line => line.shipment()) }

// Returns a count that won't be refused. Each late transfer comes on the last day that it may, and
// what has already expired isn't sent.
pub fn Count.in_time(self) -> Count {
  lines = @lines.map(line => {
    promise = line.promise else return line
    last = Few.of(min(@ship, line.use_by() else @ship))
    Line {
      ..line,
      promise: last.map(day => Promise { ..promise, arrives: min(promise.arrives, day) }),
    }
  })

  Count { ..self, lines }
}

// The count is made just before a leap day.
pub fn date_on(day: Int) -> Date {
  Date { year: 2028, month: 2, day: 26 }.plus_days(day) else panic("it's only a few days")
}

fn whole_units(thousandths: Int) -> F64 { F64(thousandths) / 1000 }

fn Count.file_food(self, food: Stocked) -> FileFood {
  FileFood {
    name: food.name,
    kcal_per_kg: food.kcal_per_kg,
    water_per_kg: whole_units(food.ml_of_water),
    fuel_per_kg: whole_units(food.ml_of_fuel),
    sack_kg: @sack_kg(food).map(kg => F64(kg)),
  }
}

fn Line.file_lot(self, amount: Int) -> FileLot {
  count_file.lot(@item.name, whole_units(amount), @use_by().map(day => "{date_on(day)}"))
}

fn Count.file_islet(self, islet: IsletName) -> FileIslet {
  village = @villages[Int(islet)]
  stock = @stock_on(islet).map(line => line.file_lot(line.amount()))
  count_file.islet(islet.name, stock, village.adults, village.children, village.under_fives)
}

fn Shipment.file_transfer(self) -> FileTransfer {
  count_file.transfer(@line.islet.name, @to.name, "{date_on(@arrives)}", @line.file_lot(@amount))
}

pub fn Count.file(self) -> CountFile {
  CountFile {
    date: "{date_on(0)}",
    next_ship: "{date_on(@ship)}",
    request_food: @request_food().name,
    foods: Stocked.all.filter(item => item.is_food()).map(food => @file_food(food)),
    islets: IsletName.all.map(islet => @file_islet(islet)),
    transfers: @shipments().map(shipment => shipment.file_transfer()),
  }
}

pub fn Count.json(self) -> Text { @file().json() }
