Stock counted on 2027-01-08. Next ship on 2027-01-22, in 14 days.
Old days are stock divided by use. New days allow for spoilage, cooking and transfers.

Islet     Old days  New days  First shortage              Lasts until the ship?
Motu Iti         6         6  2027-01-14, drinking water  NO, 8 days early

Islet     Needed from  Quantity to request
Motu Iti  2027-01-14   325 L of water, 7 L of fuel
Each request must arrive all together, by the morning of its date, and keep until the ship.
Extra goods or mixed use-by dates can leave an islet short. Enter them as transfers to check.

Motu Iti needs 23,000 kcal and 30 L to drink each day. Until the ship, with no request:
Item              Opening  Sent  Received  Used  Spoiled  Left over
water (L)             200     0         0   200        0          0
fuel (L)                0     0         0     0        0          0
breadfruit (kg)        50     0         0     0       50          0
tinned fish (kg)      150     0         0   150        0          0
rice (kg)              40     0         0     0        0         40
Of the water used, 200 L is for drinking and 0 L for cooking.
