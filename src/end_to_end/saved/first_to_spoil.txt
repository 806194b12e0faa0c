Suggested transfers, to arrive on the morning of 2027-01-10:
From   To        Quantity              Use by
Fale   Motu Iti  44 kg of breadfruit   2027-01-12
Fale   Motu Iti  2 kg of tinned fish   2028-08-30
Store  Motu Iti  45 kg of tinned fish  2028-12-08
The report below counts them as planned.

Stock counted on 2027-01-08. Next ship on 2027-01-18, in 10 days.
Old days are stock divided by use. New days allow for spoilage, cooking and transfers.

Islet     Old days  New days  First shortage     Lasts until the ship?
Fale            12        10  2027-01-18, food   yes
Motu Iti         4        10  2027-01-18, food   yes
Store            -         -  nobody lives here  yes

Nothing needs to be requested.

Fale needs 23,000 kcal and 30 L to drink each day. Until the ship, with no request:
Item              Opening  Sent  Received   Used  Spoiled  Left over
water (L)           1,000     0         0  357.5        0      642.5
fuel (L)               20     0         0   5.75        0      14.25
breadfruit (kg)     160.5    44         0    115      1.5          0
tinned fish (kg)       60     2         0   57.5        0        0.5
Of the water used, 300 L is for drinking and 57.5 L for cooking.

Motu Iti needs 23,000 kcal and 30 L to drink each day. Until the ship, with no request:
Item              Opening  Sent  Received  Used  Spoiled  Left over
water (L)             500     0         0   322        0        178
fuel (L)                5     0         0   2.2        0        2.8
tinned fish (kg)       46     0        47    93        0          0
breadfruit (kg)         0     0        44    44        0          0
Of the water used, 300 L is for drinking and 22 L for cooking.

Store needs 0 kcal and 0 L to drink each day. Until the ship, with no request:
Item              Opening  Sent  Received  Used  Spoiled  Left over
water (L)               0     0         0     0        0          0
fuel (L)                0     0         0     0        0          0
tinned fish (kg)      200    45         0     0        0        155
breadfruit (kg)        50     0         0     0       50          0
Of the water used, 0 L is for drinking and 0 L for cooking.
