{
  "date": "2027-01-08",
  "next_ship": "2027-02-07",
  "foods": [
    {"name": "rice", "kcal_per_kg": 3600, "water_per_kg": 2, "fuel_per_kg": 0.1},
    {"name": "breadfruit", "kcal_per_kg": 1000, "water_per_kg": 0.5, "fuel_per_kg": 0.05},
    {"name": "tinned fish", "kcal_per_kg": 2000, "water_per_kg": 0, "fuel_per_kg": 0}
  ],
  "request_food": "rice",
  "islets": [
    {
      "name": "Fale", "adults": 60, "children": 25, "under_fives": 10,
      "stock": [
        {"item": "water", "amount": 15000},
        {"item": "fuel", "amount": 260},
        {"item": "rice", "amount": 2200, "use_by": "2027-09-30"},
        {"item": "tinned fish", "amount": 300, "use_by": "2029-01-31"}
      ]
    },
    {
      "name": "Motu Iti", "adults": 12, "children": 6, "under_fives": 3,
      "stock": [
        {"item": "water", "amount": 2600},
        {"item": "fuel", "amount": 40},
        {"item": "breadfruit", "amount": 900, "use_by": "2027-01-12"},
        {"item": "rice", "amount": 150, "use_by": "2027-09-30"}
      ]
    },
    {
      "name": "Fenua Loa", "adults": 20, "children": 10, "under_fives": 5,
      "stock": [
        {"item": "water", "amount": 3000},
        {"item": "fuel", "amount": 20},
        {"item": "rice", "amount": 700, "use_by": "2027-09-30"},
        {"item": "tinned fish", "amount": 70, "use_by": "2029-01-31"}
      ]
    }
  ],
  "transfers": [
    {"from": "Fale", "to": "Fenua Loa", "arrives": "2027-01-15", "item": "fuel", "amount": 25}
  ]
}
