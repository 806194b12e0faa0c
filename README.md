# Atoll Days of Supply

Tells an atoll's coordinator whether each islet's supplies will last until the next ship. It shows
the old estimate, stock divided by use, beside one that eats food in expiry order and counts the
water and fuel to cook it. The daily needs and the old estimate come from the older Python module,
[legacy/atoll_supply.py](legacy/atoll_supply.py).

## Running it
Building needs Python 3.11 and a C compiler. Keep the folder main.foreign beside the program.

    stet build
    tmp/main examples/atoll.json

    Stock counted on 2027-01-08. Next ship on 2027-02-07, in 30 days.
    Old days are stock divided by use. New days allow for spoilage, cooking and transfers.

    Islet      Old days  New days  First shortage              Lasts until the ship?
    Motu Iti         34        17  2027-01-25, food            NO, 13 days early
    Fenua Loa        34        24  2027-02-01, drinking water  NO, 6 days early
    Fale             43        43  2027-02-20, drinking water  yes

    Islet      Needed from  Quantity to request
    Motu Iti   2027-01-25   142 kg of rice
    Fenua Loa  2027-02-01   729 L of water, 12 L of fuel

Each islet's account of stock used, spoiled and left over follows, as in
[examples/atoll.txt](examples/atoll.txt). A request is in whole litres and kilograms. It has to be
there on the morning that it's needed from, and not be used before then.

The exit code is 0 for any report, 1 for a mistake in the file, 2 if it can't be read and 3 if
output was lost.

## The stock count
Start from [examples/atoll.json](examples/atoll.json). Food is in kilograms, and water and fuel in
litres, with up to three decimal places.

| Field | What it holds |
|-|-|
| `date`, `next_ship` | The morning of the count, and the day that the ship is due. |
| `foods` | Each food's `name` and `kcal_per_kg`, and the `water_per_kg` and `fuel_per_kg` to cook it. |
| `request_food` | The food to ask for when food is short. |
| `islets` | Each one's `name`, `adults`, `children` (5 to 14), `under_fives` and `stock`. |
| `stock` | Lines of `item` (`water`, `fuel` or a food), `amount` and `use_by`, the last day that it's good. Water and fuel may leave that out. |
| `transfers` | Optional. Each has `from`, `to` and the date it `arrives`, with an `item`, `amount` and `use_by` from the sender's stock. |

[NOTES.md](NOTES.md) has the open questions and the finer rules.

## What's proved
- Each lot's opening stock always equals what's used, spoiled and left over.
- The water used is exactly the water drunk plus the water for cooking, so none counts as both.
  The cooking water and the fuel used are enough for all the food that was eaten.
- Nothing is used after its use-by day, or before it arrives.
- A day becomes the first shortage exactly when people first get too little to drink or eat. No new
  estimate is longer than the islet's water could cover, or its food that was in date at the count.
- An islet's supplies are its own goods, less what it has promised, and the transfers planned to it.
- An islet gets a request exactly when its new estimate falls short of the ship, unless the request
  is refused as too large.

That a request is enough is **checked on every run**, by making the estimate again with it.

The rest is **only tested**: that food is eaten in expiry order and the estimate is exactly the
right day (both against a slow model), the cause named for a shortage, that a request isn't
excessive, reading the file, passing each islet's figures to the proved code, adding lots up into
accounts, the printed report and the Python module.
