Stock counted on 2027-01-08. Next ship on 2027-02-07, in 30 days.
Old days are stock divided by use. New days allow for spoilage, cooking and transfers.

Islet  Old days  New days  First shortage              Lasts until the ship?
Motu          3        30  2027-02-07, drinking water  yes
Store         -         -  nobody lives here           yes

Nothing needs to be requested.

Motu needs 4,600 kcal and 6 L to drink each day. Until the ship, with no request:
Item              Opening  Sent  Received   Used  Spoiled  Left over
water (L)              20     0       286    304        0          2
fuel (L)               10     0         0  2.003        0      7.997
milk powder (kg)       12     0         0     12        0          0
tinned fish (kg)       30     0         0  3.008        0     26.992
rice (kg)               0     0        25     20        0          5
Of the water used, 180 L is for drinking and 124 L for cooking.

Store needs 0 kcal and 0 L to drink each day. Until the ship, with no request:
Item       Opening  Sent  Received  Used  Spoiled  Left over
water (L)    1,000   286         0     0        0        714
fuel (L)         0     0         0     0        0          0
rice (kg)       25    25         0     0        0          0
Of the water used, 0 L is for drinking and 0 L for cooking.
