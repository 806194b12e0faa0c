"""A community's daily needs, and a simple estimate of how long its stock lasts.

The estimate divides total stock by daily use. It knows nothing of expiry dates or cooking.
"""

from typing import NamedTuple


class Needs(NamedTuple):
    kcal: int
    drinking_ml: int


# What one person needs in a day, in a hot climate.
ADULT = Needs(kcal=2300, drinking_ml=3000)  # 15 and over
CHILD = Needs(kcal=1800, drinking_ml=2000)  # 5 to 14
UNDER_FIVE = Needs(kcal=1200, drinking_ml=1300)


def daily_needs(adults, children, under_fives):
    """Returns what the whole community eats and drinks in a day."""
    groups = [(adults, ADULT), (children, CHILD), (under_fives, UNDER_FIVE)]
    if any(count < 0 for count, _ in groups):
        raise ValueError("a head count can't be negative")

    return Needs(
        kcal=sum(count * each.kcal for count, each in groups),
        drinking_ml=sum(count * each.drinking_ml for count, each in groups),
    )


def days_of_supply(needs, water_ml, foods):
    """Returns the whole days until food or water runs out, or None if nothing is needed.

    foods is a list of (grams, kcal per kg) pairs.
    """
    kcal = sum(grams * kcal_per_kg for grams, kcal_per_kg in foods) // 1000
    supplies = [(kcal, needs.kcal), (water_ml, needs.drinking_ml)]
    return min((stock // use for stock, use in supplies if use > 0), default=None)
