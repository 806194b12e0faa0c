Stock counted on 2027-01-08. Next ship on 2027-02-07, in 30 days.
Old days are stock divided by use. New days allow for spoilage, cooking and transfers.

Islet      Old days  New days  First shortage            Lasts until the ship?
Fenua Loa        46        10  2027-01-18, cooking fuel  NO, 20 days early

Islet      Needed from  Quantity to request
Fenua Loa  2027-01-18   69 L of fuel
Each request must arrive all together, by the morning of its date, and keep until the ship.
Extra goods or mixed use-by dates can leave an islet short. Enter them as transfers to check.

Fenua Loa needs 70,000 kcal and 86.5 L to drink each day. Until the ship, with no request:
Item              Opening  Sent  Received   Used  Spoiled  Left over
water (L)           4,000     0         0  2,595        0      1,405
fuel (L)                0     0         0      0        0          0
breadfruit (kg)       700     0         0      0      700          0
rice (kg)             700     0         0      0        0        700
tinned fish (kg)      350     0         0    350        0          0
Of the water used, 2,595 L is for drinking and 0 L for cooking.
