Stock counted on 2027-01-08. Next ship on 2027-01-18, in 10 days.
Old days are stock divided by use. New days allow for spoilage, cooking and transfers.

Islet  Old days  New days  First shortage            Lasts until the ship?
Motu          0         9  2027-01-17, cooking fuel  NO, 1 day early
Store         -         -  nobody lives here         yes

Islet  Needed from  Quantity to request
Motu   2027-01-17   1 L of fuel
Each request must arrive all together, by the morning of its date, and keep until the ship.
Extra goods or mixed use-by dates can leave an islet short. Enter them as transfers to check.

Motu needs 23,000 kcal and 30 L to drink each day. Until the ship, with no request:
Item       Opening  Sent  Received     Used  Spoiled  Left over
water (L)    5,000     0         0  427.762        0  4,572.238
fuel (L)      0.39     0         6     6.39        0          0
rice (kg)        0     0        64   63.881        0      0.119
Of the water used, 300 L is for drinking and 127.762 L for cooking.

Store needs 0 kcal and 0 L to drink each day. Until the ship, with no request:
Item       Opening  Sent  Received  Used  Spoiled  Left over
water (L)        0     0         0     0        0          0
fuel (L)         6     6         0     0        0          0
rice (kg)       64    64         0     0        0          0
Of the water used, 0 L is for drinking and 0 L for cooking.
