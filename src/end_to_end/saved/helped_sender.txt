Suggested transfers, to arrive on the morning of 2027-01-08:
From      To         Quantity              Use by
Store     Motu Iti   46 kg of tinned fish  2028-12-08
Motu Iti  Fenua Loa  50 L of water         -
The report below counts them as planned.

Stock counted on 2027-01-08. Next ship on 2027-01-18, in 10 days.
Old days are stock divided by use. New days allow for spoilage, cooking and transfers.

Islet      Old days  New days  First shortage              Lasts until the ship?
Fenua Loa         7        10  2027-01-18, drinking water  yes
Motu Iti          6        10  2027-01-18, food            yes
Store             -         -  nobody lives here           yes

Nothing needs to be requested.

Fenua Loa needs 23,000 kcal and 30 L to drink each day. Until the ship, with no request:
Item              Opening  Sent  Received  Used  Spoiled  Left over
water (L)             210     0        90   300        0          0
fuel (L)                0     0         0     0        0          0
tinned fish (kg)      115     0         0   115        0          0
Of the water used, 300 L is for drinking and 0 L for cooking.

Motu Iti needs 23,000 kcal and 30 L to drink each day. Until the ship, with no request:
Item              Opening  Sent  Received  Used  Spoiled  Left over
water (L)             400    50         0   300        0         50
fuel (L)                0     0         0     0        0          0
tinned fish (kg)       69     0        46   115        0          0
Of the water used, 300 L is for drinking and 0 L for cooking.

Store needs 0 kcal and 0 L to drink each day. Until the ship, with no request:
Item              Opening  Sent  Received  Used  Spoiled  Left over
water (L)              40    40         0     0        0          0
fuel (L)                0     0         0     0        0          0
tinned fish (kg)       50    46         0     0        0          4
Of the water used, 0 L is for drinking and 0 L for cooking.
