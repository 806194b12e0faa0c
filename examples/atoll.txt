Stock counted on 2027-01-08. Next ship on 2027-02-07, in 30 days.
Old days are stock divided by use. New days allow for spoilage and cooking.

Islet      Old days  New days  First shortage              Lasts until the ship?
Fenua Loa        34        12  2027-01-20, cooking fuel    NO, 18 days early
Motu Iti         34        17  2027-01-25, food            NO, 13 days early
Fale             43        43  2027-02-20, drinking water  yes
