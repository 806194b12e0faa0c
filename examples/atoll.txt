Stock counted on 2027-01-08. Next ship on 2027-02-07, in 30 days.
Old days are stock divided by use. New days allow for spoilage, cooking and transfers.

Islet      Old days  New days  First shortage              Lasts until the ship?
Motu Iti         34        17  2027-01-25, food            NO, 13 days early
Fenua Loa        34        24  2027-02-01, drinking water  NO, 6 days early
Fale             43        43  2027-02-20, drinking water  yes
