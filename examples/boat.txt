Suggested transfers, to arrive on the morning of 2027-01-15:
From  To         Quantity        Use by
Fale  Motu Iti   142 kg of rice  2027-09-30
Fale  Fenua Loa  695 L of water  -
Fale  Fenua Loa  10 L of fuel    -
The report below counts them as planned.

Stock counted on 2027-01-08. Next ship on 2027-02-07, in 30 days.
Old days are stock divided by use. New days allow for spoilage, cooking and transfers.

Islet      Old days  New days  First shortage              Lasts until the ship?
Motu Iti         34        30  2027-02-07, food            yes
Fenua Loa        34        30  2027-02-07, drinking water  yes
Fale             43        41  2027-02-18, drinking water  yes

Nothing needs to be requested.

Motu Iti needs 42,000 kcal and 51.9 L to drink each day. Until the ship, with no request:
Item             Opening  Sent  Received      Used  Spoiled  Left over
water (L)          2,600     0         0  2,245.35        0     354.65
fuel (L)              40     0         0    39.676        0      0.324
breadfruit (kg)      900     0         0       210      690          0
rice (kg)            150     0       142   291.675        0      0.325
Of the water used, 1,557 L is for drinking and 688.35 L for cooking.

Fenua Loa needs 70,000 kcal and 86.5 L to drink each day. Until the ship, with no request:
Item              Opening  Sent  Received      Used  Spoiled  Left over
water (L)           3,000     0       695  3,694.72        0       0.28
fuel (L)               20     0        35        55        0          0
rice (kg)             700     0         0    549.86        0     150.14
tinned fish (kg)       70     0         0     60.28        0       9.72
Of the water used, 2,595 L is for drinking and 1,099.72 L for cooking.

Fale needs 195,000 kcal and 243 L to drink each day. Until the ship, with no request:
Item              Opening  Sent  Received       Used  Spoiled  Left over
water (L)          15,000   695         0  10,540.02        0   3,764.98
fuel (L)              260    35         0     162.51        0      62.49
rice (kg)           2,200   142         0   1,625.01        0     432.99
tinned fish (kg)      300     0         0          0        0        300
Of the water used, 7,290 L is for drinking and 3,250.02 L for cooking.
