Suggested transfers, to arrive on the morning of 2027-01-08:
From   To    Quantity              Use by
Store  Motu  45 kg of tinned fish  2029-01-31
The report below counts them as planned.

Stock counted on 2027-01-08. Next ship on 2027-02-07, in 30 days.
Old days are stock divided by use. New days allow for spoilage, cooking and transfers.

Islet  Old days  New days  First shortage              Lasts until the ship?
Motu         26        30  2027-02-07, drinking water  yes
Store         -         -  nobody lives here           yes

Nothing needs to be requested.

Motu needs 23,000 kcal and 30 L to drink each day. Until the ship, with no request:
Item              Opening  Sent  Received  Used  Spoiled  Left over
water (L)             900     0         0   900        0          0
fuel (L)               30     0         0     0        0         30
tinned fish (kg)      300     0        45   345        0          0
Of the water used, 900 L is for drinking and 0 L for cooking.

Store needs 0 kcal and 0 L to drink each day. Until the ship, with no request:
Item              Opening  Sent  Received  Used  Spoiled  Left over
water (L)               0     0         0     0        0          0
fuel (L)                0     0         0     0        0          0
tinned fish (kg)      400    45         0     0        0        355
rice (kg)             200     0         0     0        0        200
Of the water used, 0 L is for drinking and 0 L for cooking.
