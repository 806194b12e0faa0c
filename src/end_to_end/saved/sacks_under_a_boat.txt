Suggested transfers, to arrive on the morning of 2027-01-10:
From  To      Quantity       Use by
Fale  Tepuka  12 kg of rice  2027-09-30
The report below counts them as planned.
Tepuka is still short: too little is spare on the islets that last.

Stock counted on 2027-01-08. Next ship on 2027-01-18, in 10 days.
Old days are stock divided by use. New days allow for spoilage, cooking and transfers.

Islet   Old days  New days  First shortage    Lasts until the ship?
Tepuka         3         5  2027-01-13, food  NO, 5 days early
Fale          12        10  2027-01-18, food  yes

Islet   Needed from  Quantity to request
Tepuka  2027-01-13   50 kg of rice (2 sacks)
Each request must arrive all together, by the morning of its date, and keep until the ship.
Extra goods or mixed use-by dates can leave an islet short. Enter them as transfers to check.

Tepuka needs 23,000 kcal and 30 L to drink each day. Until the ship, with no request:
Item       Opening  Sent  Received   Used  Spoiled  Left over
water (L)    1,000     0         0    364        0        636
fuel (L)        20     0         0  3.202        0     16.798
rice (kg)       20     0        12     32        0          0
Of the water used, 300 L is for drinking and 64 L for cooking.

Fale needs 23,000 kcal and 30 L to drink each day. Until the ship, with no request:
Item       Opening  Sent  Received    Used  Spoiled  Left over
water (L)    1,000     0         0  427.78        0     572.22
fuel (L)        20     0         0    6.39        0      13.61
rice (kg)       80    12         0   63.89        0       4.11
Of the water used, 300 L is for drinking and 127.78 L for cooking.
