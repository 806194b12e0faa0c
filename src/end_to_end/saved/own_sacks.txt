Stock counted on 2027-01-08. Next ship on 2027-01-18, in 10 days.
Old days are stock divided by use. New days allow for spoilage, cooking and transfers.

Islet    Old days  New days  First shortage    Lasts until the ship?
Vasafua         5         5  2027-01-13, food  NO, 5 days early
Tepuka          6         6  2027-01-14, food  NO, 4 days early
Fualopa         9         9  2027-01-17, food  NO, 1 day early

Islet    Needed from  Quantity to request
Vasafua  2027-01-13   50 kg of rice (2 sacks)
Tepuka   2027-01-14   25 kg of rice (1 sack)
Fualopa  2027-01-17   25 kg of rice (1 sack)
Each request must arrive all together, by the morning of its date, and keep until the ship.
Extra goods or mixed use-by dates can leave an islet short. Enter them as transfers to check.

Vasafua needs 23,000 kcal and 30 L to drink each day. Until the ship, with no request:
Item       Opening  Sent  Received   Used  Spoiled  Left over
water (L)    1,000     0         0    376        0        624
fuel (L)        20     0         0  3.801        0     16.199
rice (kg)       38     0         0     38        0          0
Of the water used, 300 L is for drinking and 76 L for cooking.

Tepuka needs 23,000 kcal and 30 L to drink each day. Until the ship, with no request:
Item       Opening  Sent  Received   Used  Spoiled  Left over
water (L)    1,000     0         0    378        0        622
fuel (L)        20     0         0  3.901        0     16.099
rice (kg)       39     0         0     39        0          0
Of the water used, 300 L is for drinking and 78 L for cooking.

Fualopa needs 23,000 kcal and 30 L to drink each day. Until the ship, with no request:
Item       Opening  Sent  Received   Used  Spoiled  Left over
water (L)    1,000     0         0    427        0        573
fuel (L)        20     0         0  6.351        0     13.649
rice (kg)     63.5     0         0   63.5        0          0
Of the water used, 300 L is for drinking and 127 L for cooking.
