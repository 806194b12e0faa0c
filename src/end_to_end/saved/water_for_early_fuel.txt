Stock counted on 2027-01-08. Next ship on 2027-01-22, in 14 days.
Old days are stock divided by use. New days allow for spoilage, cooking and transfers.

Islet     Old days  New days  First shortage              Lasts until the ship?
Motu Iti        10        10  2027-01-18, drinking water  NO, 4 days early

Islet     Needed from  Quantity to request
Motu Iti  2027-01-18   299 L of water, 9 L of fuel
Each request must arrive all together, by the morning of its date, and keep until the ship.
Extra goods or mixed use-by dates can leave an islet short. Enter them as transfers to check.

Motu Iti needs 23,000 kcal and 30 L to drink each day. Until the ship, with no request:
Item              Opening  Sent  Received  Used  Spoiled  Left over
water (L)             300     0         0   300        0          0
fuel (L)                0     0         0     0        0          0
rice (kg)             100     0         0     0        0        100
tinned fish (kg)      200     0         0   161        0         39
Of the water used, 300 L is for drinking and 0 L for cooking.
