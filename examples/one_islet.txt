Stock counted on 2027-01-08. Next ship on 2027-02-07, in 30 days.
Old days are stock divided by use. New days allow for spoilage, cooking and transfers.

Islet     Old days  New days  First shortage    Lasts until the ship?
Motu Iti        34        17  2027-01-25, food  NO, 13 days early

Islet     Needed from  Quantity to request
Motu Iti  2027-01-25   142 kg of rice
Each request must arrive all together, by the morning of its date, and keep until the ship.
Extra goods or mixed use-by dates can leave an islet short. Enter them as transfers to check.

Motu Iti needs 42,000 kcal and 51.9 L to drink each day. Until the ship, with no request:
Item             Opening  Sent  Received    Used  Spoiled  Left over
water (L)          2,600     0         0   1,962        0        638
fuel (L)              40     0         0  25.504        0     14.496
breadfruit (kg)      900     0         0     210      690          0
rice (kg)            150     0         0     150        0          0
Of the water used, 1,557 L is for drinking and 405 L for cooking.
