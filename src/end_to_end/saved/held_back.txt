Suggested transfers, to arrive on the morning of 2027-01-08:
From  To    Quantity             Use by
Fale  Motu  4 kg of tinned fish  2027-09-30
The report below counts them as planned.
Motu is still short: too little is spare on the islets that last.

Stock counted on 2027-01-08. Next ship on 2027-01-18, in 10 days.
Old days are stock divided by use. New days allow for spoilage, cooking and transfers.

Islet  Old days  New days  First shortage              Lasts until the ship?
Motu          0         3  2027-01-11, food            NO, 7 days early
Fale         10        10  2027-01-18, drinking water  yes

Islet  Needed from  Quantity to request
Motu   2027-01-11   8 kg of tinned fish
Each request must arrive all together, by the morning of its date, and keep until the ship.
Extra goods or mixed use-by dates can leave an islet short. Enter them as transfers to check.

Motu needs 2,300 kcal and 3 L to drink each day. Until the ship, with no request:
Item              Opening  Sent  Received  Used  Spoiled  Left over
water (L)              30     0         0    30        0          0
fuel (L)                0     0         0     0        0          0
tinned fish (kg)        0     0         4     4        0          0
Of the water used, 30 L is for drinking and 0 L for cooking.

Fale needs 2,300 kcal and 3 L to drink each day. Until the ship, with no request:
Item              Opening  Sent  Received  Used  Spoiled  Left over
water (L)              30     0         0    30        0          0
fuel (L)                0     0         0     0        0          0
tinned fish (kg)       30     4         0  11.5        0       14.5
milk powder (kg)      0.9     0         0     0        0        0.9
Of the water used, 30 L is for drinking and 0 L for cooking.
