{
  "date": "2027-01-08",
  "next_ship": "2027-02-07",
  "foods": [
    {"name": "rice", "kcal_per_kg": 3600, "water_per_kg": 2, "fuel_per_kg": 0.1},
    {"name": "breadfruit", "kcal_per_kg": 1000, "water_per_kg": 0.5, "fuel_per_kg": 0.05}
  ],
  "request_food": "rice",
  "islets": [
    {
      "name": "Motu Iti", "adults": 12, "children": 6, "under_fives": 3,
      "stock": [
        {"item": "water", "amount": 2600},
        {"item": "fuel", "amount": 40},
        {"item": "breadfruit", "amount": 900, "use_by": "2027-01-12"},
        {"item": "rice", "amount": 150, "use_by": "2027-09-30"}
      ]
    }
  ]
}
