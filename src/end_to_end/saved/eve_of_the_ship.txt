Stock counted on 2027-01-08. Next ship on 2027-02-07, in 30 days.
Old days are stock divided by use. New days allow for spoilage, cooking and transfers.

Islet  Old days  New days  First shortage    Lasts until the ship?
Motu         26        26  2027-02-03, food  NO, 4 days early

Islet  Needed from  Quantity to request
Motu   2027-02-03   100 L of water, 50 kg of rice (2 sacks)
Each request must arrive all together, by the morning of its date, and keep until the ship.
Extra goods or mixed use-by dates can leave an islet short. Enter them as transfers to check.

Motu needs 23,000 kcal and 30 L to drink each day. Until the ship, with no request:
Item              Opening  Sent  Received  Used  Spoiled  Left over
water (L)             900     0         0   900        0          0
fuel (L)               30     0         0     0        0         30
tinned fish (kg)      300     0         0   300        0          0
Of the water used, 900 L is for drinking and 0 L for cooking.
