// Writes the file that the program reads. Its types aren't survey.stet's, so that a slip in the
// format shows up, and so that a test can write a wrong value.
import json { Json }
import time { Date }

pub data CountFile is Json {
  date: Text,
  next_ship: Text,
  request_food: Text,
  foods: List<FileFood>,
  islets: List<FileIslet>,
  transfers: List<FileTransfer>,
}

pub data FileFood {
  name: Text,
  kcal_per_kg: Int,
  water_per_kg: F64,
  fuel_per_kg: F64,
  sack_kg: F64? = none,
}

pub data FileIslet {
  name: Text,
  adults: Int,
  children: Int,
  under_fives: Int,
  stock: List<FileLot>,
}

pub data FileLot { item: Text, amount: F64, use_by: Text? }

pub data FileTransfer {
  from: Text,
  to: Text,
  arrives: Text,
  item: Text,
  amount: F64,
  use_by: Text?,
}

pub fn CountFile.json(self) -> Text { json.encode(self) }

pub fn lot(item: Str, amount: F64, take use_by: Text? = none) -> FileLot {
  FileLot { item, amount, use_by }
}

pub fn transfer(from: Str, to: Str, arrives: Str, goods: FileLot) -> FileTransfer {
  FileTransfer { from, to, arrives, item: goods.item, amount: goods.amount, use_by: goods.use_by }
}

pub fn islet(
  name: Str,
  stock: [FileLot],
  adults: Int,
  children: Int = 0,
  under_fives: Int = 0,
) -> FileIslet {
  FileIslet { name, adults, children, under_fives, stock }
}

// A count with the example's date and foods, and milk powder.
pub fn count_of(
  next_ship: Str,
  islets: [FileIslet],
  transfers: [FileTransfer] = [],
  request_food: Str = "rice",
) -> CountFile {
  foods: List<FileFood> = [
    FileFood { name: "rice", kcal_per_kg: 3600, water_per_kg: 2, fuel_per_kg: 0.1 },
    FileFood { name: "breadfruit", kcal_per_kg: 1000, water_per_kg: 0.5, fuel_per_kg: 0.05 },
    FileFood { name: "tinned fish", kcal_per_kg: 2000, water_per_kg: 0, fuel_per_kg: 0 },
    FileFood { name: "milk powder", kcal_per_kg: 5000, water_per_kg: 7, fuel_per_kg: 0 },
  ]
  CountFile { date: "2027-01-08", next_ship, request_food, foods, islets, transfers }
}

pub fn CountFile.with_sack(take self, name: Str, sack_kg: F64) -> CountFile {
  edit food = @foods.first_where(food => food.name == name) else panic("the count has that food")
  food.sack_kg = sack_kg
  self
}

pub const example_json: [u8] = embed "../examples/atoll.json"

pub fn example() -> CountFile { json.decode<CountFile>(example_json) }

// A day in the month of the example's count.
pub fn january(day: Int) -> Date { Date { year: 2027, month: 1, day } }

// A count of one islet, on which an adult's day takes a kilogram of biscuits and 3 L of water.
// It's written out, so that it can do without the optional `transfers`.
pub fn one_islet(
  adults: Int,
  days: Int,
  date: Str = "2027-01-08",
  ship: Str = "2027-01-18",
) -> Text {
  """
    \{"date": "{date}", "next_ship": "{ship}",
     "foods": [\{"name": "biscuits", "kcal_per_kg": 2300, "water_per_kg": 0, "fuel_per_kg": 0}],
     "request_food": "biscuits",
     "islets": [\{"name": "Fale", "adults": {adults}, "children": 0, "under_fives": 0, "stock": [
       \{"item": "water", "amount": {3 * days}},
       \{"item": "biscuits", "amount": {days}, "use_by": "9999-12-31"}]}]}
    """
}
