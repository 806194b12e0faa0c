Stock counted on 2027-01-08. Next ship on 2027-02-07, in 30 days.
Old days are stock divided by use. New days allow for spoilage, cooking and transfers.

Islet      Old days  New days  First shortage              Lasts until the ship?
Motu Iti         34        17  2027-01-25, food            NO, 13 days early
Fenua Loa        34        24  2027-02-01, drinking water  NO, 6 days early
Fale             43        43  2027-02-20, drinking water  yes

Islet      Needed from  Quantity to request
Motu Iti   2027-01-25   142 kg of rice
Fenua Loa  2027-02-01   729 L of water, 12 L of fuel
