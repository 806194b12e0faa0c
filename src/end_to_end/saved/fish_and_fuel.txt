Suggested transfers, to arrive on the morning of 2027-01-08:
From   To    Quantity              Use by
Store  Motu  5 L of fuel           -
Store  Motu  56 kg of tinned fish  2029-01-31
The report below counts them as planned.

Stock counted on 2027-01-08. Next ship on 2027-02-07, in 30 days.
Old days are stock divided by use. New days allow for spoilage, cooking and transfers.

Islet  Old days  New days  First shortage              Lasts until the ship?
Motu         25        30  2027-02-07, drinking water  yes
Store         -         -  nobody lives here           yes

Nothing needs to be requested.

Motu needs 23,000 kcal and 30 L to drink each day. Until the ship, with no request:
Item              Opening  Sent  Received     Used  Spoiled  Left over
water (L)           1,000     0         0  999.986        0      0.014
fuel (L)                0     0         5        5        0          0
rice (kg)              50     0         0   49.993        0      0.007
tinned fish (kg)      200     0        56  255.014        0      0.986
Of the water used, 900 L is for drinking and 99.986 L for cooking.

Store needs 0 kcal and 0 L to drink each day. Until the ship, with no request:
Item              Opening  Sent  Received  Used  Spoiled  Left over
water (L)               0     0         0     0        0          0
fuel (L)               40     5         0     0        0         35
tinned fish (kg)       60    56         0     0        0          4
rice (kg)             200     0         0     0        0        200
Of the water used, 0 L is for drinking and 0 L for cooking.
