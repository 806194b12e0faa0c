Stock counted on 2027-01-08. Next ship on 2027-01-17, in 9 days.
Old days are stock divided by use. New days allow for spoilage, cooking and transfers.

Islet  Old days  New days  First shortage             Lasts until the ship?
Motu          4         3  2027-01-11, cooking water  NO, 6 days early

Islet  Needed from  Quantity to request
Motu   2027-01-11   23 L of water, 25 kg of tinned fish (1 sack)
Each request must arrive all together, by the morning of its date, and keep until the ship.
Extra goods or mixed use-by dates can leave an islet short. Enter them as transfers to check.

Motu needs 2,300 kcal and 3 L to drink each day. Until the ship, with no request:
Item              Opening  Sent  Received   Used  Spoiled  Left over
water (L)              41     0         0  23.44    17.56          0
fuel (L)                0     0         0      0        0          0
milk powder (kg)        2     0         0  1.634    0.366          0
Of the water used, 12.002 L is for drinking and 11.438 L for cooking.
