#!/usr/bin/env python3
"""Tests the older Python module by itself."""

import sys
import unittest
from pathlib import Path

sys.dont_write_bytecode = True
sys.path.insert(0, str(Path(__file__).resolve().parent.parent / "legacy"))

from atoll_supply import Needs, daily_needs, days_of_supply


class DailyNeeds(unittest.TestCase):
    def test_adds_up_each_age_group(self):
        self.assertEqual(daily_needs(100, 10, 1), Needs(kcal=249_200, drinking_ml=321_300))

    def test_refuses_a_negative_count(self):
        with self.assertRaises(ValueError):
            daily_needs(5, -1, 0)


class DaysOfSupply(unittest.TestCase):
    needs = Needs(kcal=2000, drinking_ml=3000)

    def test_food_runs_out_first(self):
        self.assertEqual(days_of_supply(self.needs, 90_000, [(1000, 3600), (200, 2000)]), 2)

    def test_water_runs_out_first_and_part_of_a_day_is_dropped(self):
        self.assertEqual(days_of_supply(self.needs, 8999, [(50_000, 3600)]), 2)

    def test_no_estimate_where_nobody_lives(self):
        self.assertIsNone(days_of_supply(daily_needs(0, 0, 0), 1000, []))


if __name__ == "__main__":
    unittest.main()
