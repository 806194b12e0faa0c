No transfers are suggested.
Motu Iti is still short: too little is spare on the islets that last.
Fenua Loa is still short: too little is spare on the islets that last.

Stock counted on 2027-01-08. Next ship on 2027-01-18, in 10 days.
Old days are stock divided by use. New days allow for spoilage, cooking and transfers.

Islet      Old days  New days  First shortage              Lasts until the ship?
Motu Iti          5         5  2027-01-13, drinking water  NO, 5 days early
Fenua Loa         8         8  2027-01-16, food            NO, 2 days early
Fale             10        10  2027-01-18, drinking water  yes

Islet      Needed from  Quantity to request
Motu Iti   2027-01-13   150 L of water
Fenua Loa  2027-01-16   2 L of fuel, 13 kg of rice
Each request must arrive all together, by the morning of its date, and keep until the ship.
Extra goods or mixed use-by dates can leave an islet short. Enter them as transfers to check.

Motu Iti needs 23,000 kcal and 30 L to drink each day. Until the ship, with no request:
Item              Opening  Sent  Received  Used  Spoiled  Left over
water (L)             150     0         0   150        0          0
fuel (L)                0     0         0     0        0          0
tinned fish (kg)      500     0         0   115        0        385
Of the water used, 150 L is for drinking and 0 L for cooking.

Fenua Loa needs 23,000 kcal and 30 L to drink each day. Until the ship, with no request:
Item              Opening  Sent  Received  Used  Spoiled  Left over
water (L)             900     0         0   300        0        600
fuel (L)                0     0         0     0        0          0
tinned fish (kg)       92     0         0    92        0          0
Of the water used, 300 L is for drinking and 0 L for cooking.

Fale needs 23,000 kcal and 30 L to drink each day. Until the ship, with no request:
Item              Opening  Sent  Received  Used  Spoiled  Left over
water (L)             300     0         0   300        0          0
fuel (L)                0     0         0     0        0          0
tinned fish (kg)      115     0         0   115        0          0
Of the water used, 300 L is for drinking and 0 L for cooking.
