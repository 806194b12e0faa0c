// Calls the older Python module, legacy/atoll_supply.py. legacy.py answers the port.
import ./supplies { Amount, KcalPerKg, Needs }

pub type HeadCount = Int where 0 <= it <= 1_000_000
pub data People { adults: HeadCount, children: HeadCount, under_fives: HeadCount }
pub data FoodStock { grams: Amount, kcal_per_kg: KcalPerKg }

pub port Legacy {
  daily_needs(people: People) readonly -> Needs
    // If a change to the module left people without needs, their stock would seem to last forever.
    guarded claim if people.adults + people.children + people.under_fives > 0 {
      result.kcal > 0 and result.drinking_ml > 0
    }

  // Total stock divided by daily use. It's none if nothing is needed.
  days_of_supply(needs: Needs, water_ml: Amount, foods: [FoodStock]) readonly -> Size?
}
