No transfers are suggested.
Motu is still short: too little is spare on the islets that last.
Fale is still short: too little is spare on the islets that last.

Stock counted on 2027-01-08. Next ship on 2027-02-07, in 30 days.
Old days are stock divided by use. New days allow for spoilage, cooking and transfers.

Islet  Old days  New days  First shortage              Lasts until the ship?
Motu          0         0  2027-01-08, food            NO, 30 days early
Fale         29        29  2027-02-06, drinking water  NO, 1 day early

Islet  Needed from  Quantity to request
Motu   2027-01-08   4 L of fuel, 39 kg of rice
Fale   2027-02-06   1 L of water
Each request must arrive all together, by the morning of its date, and keep until the ship.
Extra goods or mixed use-by dates can leave an islet short. Enter them as transfers to check.

Motu needs 4,600 kcal and 6 L to drink each day. Until the ship, with no request:
Item       Opening  Sent  Received  Used  Spoiled  Left over
water (L)      500     0         0   180        0        320
fuel (L)         0     0         0     0        0          0
Of the water used, 180 L is for drinking and 0 L for cooking.

Fale needs 230,000 kcal and 300 L to drink each day. Until the ship, with no request:
Item              Opening  Sent  Received   Used  Spoiled  Left over
water (L)           8,999     0         0  8,999        0          0
fuel (L)                0     0         0      0        0          0
tinned fish (kg)    9,000     0         0  3,450        0      5,550
Of the water used, 8,999 L is for drinking and 0 L for cooking.
