Stock counted on 2027-01-08. Next ship on 2027-01-08, in 0 days.
Old days are stock divided by use. New days allow for spoilage, cooking and transfers.

Islet  Old days  New days  First shortage    Lasts until the ship?
Motu         10         0  2027-01-08, food  yes

Nothing needs to be requested.

Motu needs 23,000 kcal and 30 L to drink each day. Until the ship, with no request:
Item              Opening  Sent  Received  Used  Spoiled  Left over
water (L)             300     0         0     0        0        300
fuel (L)                0     0         0     0        0          0
tinned fish (kg)      115     0         0     0      115          0
Of the water used, 0 L is for drinking and 0 L for cooking.
