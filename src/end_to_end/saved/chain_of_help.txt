Suggested transfers, to arrive on the morning of 2027-01-08:
From    To      Quantity               Use by
Store   Fale    14 L of fuel           -
Fale    Tepuka  750 L of water         -
Tepuka  Motu    322 kg of tinned fish  2029-01-31
The report below counts them as planned.

Stock counted on 2027-01-08. Next ship on 2027-02-07, in 30 days.
Old days are stock divided by use. New days allow for spoilage, cooking and transfers.

Islet   Old days  New days  First shortage              Lasts until the ship?
Motu           2        30  2027-02-07, drinking water  yes
Tepuka         5        30  2027-02-07, drinking water  yes
Fale          30        30  2027-02-07, food            yes
Store          -         -  nobody lives here           yes

Nothing needs to be requested.

Motu needs 23,000 kcal and 30 L to drink each day. Until the ship, with no request:
Item              Opening  Sent  Received  Used  Spoiled  Left over
water (L)             900     0         0   900        0          0
fuel (L)                0     0         0     0        0          0
tinned fish (kg)       23     0       322   345        0          0
Of the water used, 900 L is for drinking and 0 L for cooking.

Tepuka needs 23,000 kcal and 30 L to drink each day. Until the ship, with no request:
Item              Opening  Sent  Received  Used  Spoiled  Left over
water (L)             150     0       750   900        0          0
fuel (L)                0     0         0     0        0          0
tinned fish (kg)      800   322         0   345        0        133
Of the water used, 900 L is for drinking and 0 L for cooking.

Fale needs 23,000 kcal and 30 L to drink each day. Until the ship, with no request:
Item       Opening  Sent  Received      Used  Spoiled  Left over
water (L)    3,000   750         0  1,283.34        0     966.66
fuel (L)         6     0        14     19.17        0       0.83
rice (kg)      192     0         0    191.67        0       0.33
Of the water used, 900 L is for drinking and 383.34 L for cooking.

Store needs 0 kcal and 0 L to drink each day. Until the ship, with no request:
Item       Opening  Sent  Received  Used  Spoiled  Left over
water (L)        0     0         0     0        0          0
fuel (L)        40    14         0     0        0         26
Of the water used, 0 L is for drinking and 0 L for cooking.
