Stock counted on 2027-01-08. Next ship on 2027-01-18, in 10 days.
Old days are stock divided by use. New days allow for spoilage, cooking and transfers.

Islet  Old days  New days  First shortage             Lasts until the ship?
Motu          8         5  2027-01-13, cooking water  NO, 5 days early

Islet  Needed from  Quantity to request
Motu   2027-01-13   178 L of water
Each request must arrive all together, by the morning of its date, and keep until the ship.
Extra goods or mixed use-by dates can leave an islet short. Enter them as transfers to check.

Motu needs 23,000 kcal and 30 L to drink each day. Until the ship, with no request:
Item       Opening  Sent  Received   Used  Spoiled  Left over
water (L)      250     0         0    250        0          0
fuel (L)        20     0         0  3.501        0     16.499
rice (kg)      100     0         0     35        0         65
Of the water used, 180 L is for drinking and 70 L for cooking.
