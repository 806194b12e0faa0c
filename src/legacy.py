"""The Python side of legacy.stet. It only converts values, and atoll_supply does the work."""

import atoll_supply
from stet import FoodStock, Needs, People


def daily_needs(people: People) -> Needs:
    needs = atoll_supply.daily_needs(people.adults, people.children, people.under_fives)
    return Needs(kcal=needs.kcal, drinking_ml=needs.drinking_ml)


def days_of_supply(needs: Needs, water_ml: int, foods: list[FoodStock]) -> int | None:
    return atoll_supply.days_of_supply(
        atoll_supply.Needs(kcal=needs.kcal, drinking_ml=needs.drinking_ml),
        water_ml,
        [(food.grams, food.kcal_per_kg) for food in foods],
    )
