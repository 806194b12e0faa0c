Suggested transfers, to arrive on the morning of 2027-01-09:
From   To         Quantity       Use by
Fale   Fenua Loa  60 L of water  -
Fale   Motu Iti   40 L of water  -
Store  Motu Iti   50 L of water  -
The report below counts them as planned.
Motu Iti is still short: too little is spare on the islets that last.

Stock counted on 2027-01-08. Next ship on 2027-01-18, in 10 days.
Old days are stock divided by use. New days allow for spoilage, cooking and transfers.

Islet      Old days  New days  First shortage              Lasts until the ship?
Motu Iti          2         5  2027-01-13, drinking water  NO, 5 days early
Fenua Loa         8        10  2027-01-18, drinking water  yes
Fale             10        10  2027-01-18, drinking water  yes
Store             -         -  nobody lives here           yes

Islet     Needed from  Quantity to request
Motu Iti  2027-01-13   150 L of water
Each request must arrive all together, by the morning of its date, and keep until the ship.
Extra goods or mixed use-by dates can leave an islet short. Enter them as transfers to check.

Motu Iti needs 23,000 kcal and 30 L to drink each day. Until the ship, with no request:
Item              Opening  Sent  Received  Used  Spoiled  Left over
water (L)              60     0        90   150        0          0
fuel (L)                0     0         0     0        0          0
tinned fish (kg)      115     0         0   115        0          0
Of the water used, 150 L is for drinking and 0 L for cooking.

Fenua Loa needs 23,000 kcal and 30 L to drink each day. Until the ship, with no request:
Item              Opening  Sent  Received  Used  Spoiled  Left over
water (L)             240     0        60   300        0          0
fuel (L)                0     0         0     0        0          0
tinned fish (kg)      115     0         0   115        0          0
Of the water used, 300 L is for drinking and 0 L for cooking.

Fale needs 23,000 kcal and 30 L to drink each day. Until the ship, with no request:
Item              Opening  Sent  Received  Used  Spoiled  Left over
water (L)           400.9   100         0   300        0        0.9
fuel (L)                0     0         0     0        0          0
tinned fish (kg)      115     0         0   115        0          0
Of the water used, 300 L is for drinking and 0 L for cooking.

Store needs 0 kcal and 0 L to drink each day. Until the ship, with no request:
Item       Opening  Sent  Received  Used  Spoiled  Left over
water (L)       70    50         0     0        0         20
fuel (L)         0     0         0     0        0          0
Of the water used, 0 L is for drinking and 0 L for cooking.
