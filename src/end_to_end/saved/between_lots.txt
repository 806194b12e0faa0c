Stock counted on 2027-01-08. Next ship on 2027-02-07, in 30 days.
Old days are stock divided by use. New days allow for spoilage, cooking and transfers.

Islet  Old days  New days  First shortage              Lasts until the ship?
Motu          3         2  2027-01-10, drinking water  NO, 28 days early
Store         -         -  nobody lives here           yes

Islet  Needed from  Quantity to request
Motu   2027-01-10   286 L of water, 25 kg of rice (1 sack)
Each request must arrive all together, by the morning of its date, and keep until the ship.
Extra goods or mixed use-by dates can leave an islet short. Enter them as transfers to check.

Motu needs 4,600 kcal and 6 L to drink each day. Until the ship, with no request:
Item              Opening  Sent  Received   Used  Spoiled  Left over
water (L)              20     0         0     20        0          0
fuel (L)               10     0         0      0        0         10
milk powder (kg)       12     0         0  1.142        0     10.858
tinned fish (kg)       30     0         0     30        0          0
Of the water used, 12.006 L is for drinking and 7.994 L for cooking.

Store needs 0 kcal and 0 L to drink each day. Until the ship, with no request:
Item       Opening  Sent  Received  Used  Spoiled  Left over
water (L)    1,000     0         0     0        0      1,000
fuel (L)         0     0         0     0        0          0
rice (kg)       25     0         0     0        0         25
Of the water used, 0 L is for drinking and 0 L for cooking.
