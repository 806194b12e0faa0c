Stock counted on 2027-01-08. Next ship on 2027-01-18, in 10 days.
Old days are stock divided by use. New days allow for spoilage, cooking and transfers.

Islet     Old days  New days  First shortage    Lasts until the ship?
Motu Iti        13        26  2027-02-03, food  yes
Fale            30        29  2027-02-06, food  yes

Nothing needs to be requested.

Motu Iti needs 23,000 kcal and 30 L to drink each day. Until the ship, with no request:
Item              Opening  Sent  Received  Used  Spoiled  Left over
water (L)             400     0       600   310        0        690
fuel (L)                5     0         0     1        0          4
tinned fish (kg)      300     0         0   105        0        195
breadfruit (kg)         0     0        20    20        0          0
Of the water used, 300 L is for drinking and 10 L for cooking.

Fale needs 23,000 kcal and 30 L to drink each day. Until the ship, with no request:
Item              Opening  Sent  Received  Used  Spoiled  Left over
water (L)           2,000   600         0   340        0      1,060
fuel (L)               50     0         0     4        0         46
breadfruit (kg)       100    20         0    80        0          0
tinned fish (kg)      300     0         0    75        0        225
Of the water used, 300 L is for drinking and 40 L for cooking.
