Suggested transfers, to arrive on the morning of 2027-02-01:
From  To         Quantity        Use by
Fale  Fenua Loa  690 L of water  -
Fale  Fenua Loa  10 L of fuel    -
The report below counts them as planned.
Motu Iti is still short: the boat comes too late.

Stock counted on 2027-01-08. Next ship on 2027-02-07, in 30 days.
Old days are stock divided by use. New days allow for spoilage, cooking and transfers.

Islet      Old days  New days  First shortage              Lasts until the ship?
Motu Iti         34        17  2027-01-25, food            NO, 13 days early
Fenua Loa        34        30  2027-02-07, drinking water  yes
Fale             43        41  2027-02-18, drinking water  yes

Islet     Needed from  Quantity to request
Motu Iti  2027-01-25   142 kg of rice
Each request must arrive all together, by the morning of its date, and keep until the ship.
Extra goods or mixed use-by dates can leave an islet short. Enter them as transfers to check.

Motu Iti needs 42,000 kcal and 51.9 L to drink each day. Until the ship, with no request:
Item             Opening  Sent  Received    Used  Spoiled  Left over
water (L)          2,600     0         0   1,962        0        638
fuel (L)              40     0         0  25.504        0     14.496
breadfruit (kg)      900     0         0     210      690          0
rice (kg)            150     0         0     150        0          0
Of the water used, 1,557 L is for drinking and 405 L for cooking.

Fenua Loa needs 70,000 kcal and 86.5 L to drink each day. Until the ship, with no request:
Item              Opening  Sent  Received    Used  Spoiled  Left over
water (L)           3,000     0       690   3,690        0          0
fuel (L)               20     0        35  54.764        0      0.236
rice (kg)             700     0         0   547.5        0      152.5
tinned fish (kg)       70     0         0  64.528        0      5.472
Of the water used, 2,595 L is for drinking and 1,095 L for cooking.

Fale needs 195,000 kcal and 243 L to drink each day. Until the ship, with no request:
Item              Opening  Sent  Received       Used  Spoiled  Left over
water (L)          15,000   690         0  10,540.02        0   3,769.98
fuel (L)              260    35         0     162.51        0      62.49
rice (kg)           2,200     0         0   1,625.01        0     574.99
tinned fish (kg)      300     0         0          0        0        300
Of the water used, 7,290 L is for drinking and 3,250.02 L for cooking.
