Suggested transfers, to arrive on the morning of 2027-01-09:
From   To        Quantity       Use by
Store  Motu Iti  85 L of water  -
The report below counts them as planned.

Stock counted on 2027-01-08. Next ship on 2027-01-18, in 10 days.
Old days are stock divided by use. New days allow for spoilage, cooking and transfers.

Islet     Old days  New days  First shortage              Lasts until the ship?
Motu Iti         7        10  2027-01-18, drinking water  yes
Store            -         -  nobody lives here           yes

Nothing needs to be requested.

Motu Iti needs 23,000 kcal and 30 L to drink each day. Until the ship, with no request:
Item              Opening  Sent  Received  Used  Spoiled  Left over
water (L)           215.5     0        85   300        0        0.5
fuel (L)                0     0         0     0        0          0
tinned fish (kg)      120     0         0   115        0          5
Of the water used, 300 L is for drinking and 0 L for cooking.

Store needs 0 kcal and 0 L to drink each day. Until the ship, with no request:
Item       Opening  Sent  Received  Used  Spoiled  Left over
water (L)      100    85         0     0        0         15
fuel (L)        50     0         0     0        0         50
rice (kg)      500     0         0     0        0        500
Of the water used, 0 L is for drinking and 0 L for cooking.
