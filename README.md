# Atoll Days of Supply

Tells an atoll's coordinator whether each islet's supplies will last until the next ship. It shows
the old estimate, stock divided by use, beside one that eats food in expiry order and counts the
water and fuel to cook it. The daily needs and the old estimate come from the older Python module,
[legacy/atoll_supply.py](legacy/atoll_supply.py).

## Running it
Building needs Python 3.11 and a C compiler. Keep the folder main.foreign beside the program.

    stet build
    tmp/main examples/atoll.json

    Stock counted on 2027-01-08. Next ship on 2027-02-07, in 30 days.
    Old days are stock divided by use. New days allow for spoilage, cooking and transfers.

    Islet      Old days  New days  First shortage              Lasts until the ship?
    Motu Iti         34        17  2027-01-25, food            NO, 13 days early
    Fenua Loa        34        24  2027-02-01, drinking water  NO, 6 days early
    Fale             43        43  2027-02-20, drinking water  yes

    Islet      Needed from  Quantity to request
    Motu Iti   2027-01-25   142 kg of rice
    Fenua Loa  2027-02-01   729 L of water, 12 L of fuel
    Each request must arrive all together, by the morning of its date, and keep until the ship.
    Extra goods or mixed use-by dates can leave an islet short. Enter them as transfers to check.

Each islet's account of stock used, spoiled and left over follows, as in
[examples/atoll.txt](examples/atoll.txt). A request is in whole litres and kilograms. It's enough if
just its amounts arrive together, on any morning from the day of the count to the one that it's needed
from, with one use-by date on its food, and keep until the ship. It can be handed out as soon as it
comes, and its food can be eaten ahead of, between or after the islet's lots of that date. It needn't
be the least that lasts.

Nothing is promised for any other delivery, so enter it as transfers to check. Extra fuel, for
instance, can let people cook with their drinking water. And a count can't tell how a delivery will
be split among dates. Mixed dates may fall short, for instance by rounding, or where the islet's water
expires before the ship. Rounding can also cost a day if food of one date is entered as several lots.

A gap of a few grams is a shortage. Each portion is rounded up to a gram, and its water and fuel to a
millilitre, so rounding can cost a day.

The exit code is 0 for any report, 1 for a mistake in the file, 2 if it can't be read or the command
line is refused, as it is for a boat's date that's out of range, and 3 if output was lost.

## Requesting whole sacks
If the `request_food` has a `sack_kg`, each request's food is rounded up to whole sacks. With
`"sack_kg": 25` on the example's rice:

    Motu Iti   2027-01-25   150 kg of rice (6 sacks)

No water or fuel is added for the part of a sack that will only be left over. But the rest of a sack
may be cooked in place of the islet's own food. If that would leave the islet short, the request has
more water or fuel than it would without sacks. It never has less, even where a sack makes some of
them needless.

The requests under `--boat` are in sacks too. Stock, transfers and the boat's suggestions needn't be.

## Suggesting what a boat should carry
`--boat DATE` suggests transfers that all arrive on that morning. DATE may be any day from the
count's to the ship's.

    tmp/main --boat 2027-01-15 examples/atoll.json

    Suggested transfers, to arrive on the morning of 2027-01-15:
    From  To         Quantity        Use by
    Fale  Motu Iti   142 kg of rice  2027-09-30
    Fale  Fenua Loa  695 L of water  -
    Fale  Fenua Loa  10 L of fuel    -
    The report below counts them as planned.

An islet that's still short gets a line that says whether the boat comes too late or too little is
spare on the islets that last. The usual report follows, with requests for what's still lacking, as in
[examples/boat.txt](examples/boat.txt). The file is never changed. To adopt the suggestions, add all
of them, in order, to the end of its `transfers`, and it will give that same report. Asking again for
the same day then suggests nothing more.

Only an islet that lasts until the ship sends anything. It sends its own stock that it hasn't
promised and wouldn't use before the ship, and never so much that it would stop lasting. Islets that
can be made to last are served first, and then any that can gain a day, each time from the earliest
shortage on. That's repeated until nothing is added, since an islet that has been helped may then help
another. Food that needs no cooking is sent without the rest, if that gives more days. The suggestions
have limits:
- They needn't be the best possible sharing.
- Two short islets don't swap, even if each has what the other lacks.
- Nothing is held back for a late ship. To allow for one, enter a later `next_ship`.

## The stock count
Start from [examples/atoll.json](examples/atoll.json). Food is in kilograms, and water and fuel in
litres, with up to three decimal places.

| Field | What it holds |
|-|-|
| `date`, `next_ship` | The morning of the count, and the day that the ship is due. |
| `foods` | Each food's `name` and `kcal_per_kg`, and the `water_per_kg` and `fuel_per_kg` to cook it. |
| `sack_kg` | Optional, on a food. The kilograms in a sack, as a whole number from 1 to 1,000. It only has an effect on the `request_food`, but a wrong one is refused on any food. |
| `request_food` | The food to ask for when food is short. Choose one that keeps, such as rice. Foods have no shelf life here, so all that's needed until the ship is asked for at once. |
| `islets` | Each one's `name`, `adults`, `children` (5 to 14), `under_fives` and `stock`. |
| `stock` | Lines of `item` (`water`, `fuel` or a food), `amount` and `use_by`, the last day that it's good. Water and fuel may leave that out. |
| `transfers` | Optional. Each has `from`, `to` and the date it `arrives`, with an `item`, `amount` and `use_by` from the sender's stock. It's refused if it arrives after `next_ship` or after its `use_by`. |

[NOTES.md](NOTES.md) has the finer rules.

## Daily needs
| Person | Food | Drinking water |
|-|-|-|
| Adult, 15 and over | 2,300 kcal | 3 L |
| Child, 5 to 14 | 1,800 kcal | 2 L |
| Under five | 1,200 kcal | 1.3 L |

To change them, edit `ADULT`, `CHILD` and `UNDER_FIVE` in
[legacy/atoll_supply.py](legacy/atoll_supply.py), and run `stet build` again.

## What makes it slow
Without `--boat`, only an islet that needs a request takes long. Its days until the ship are lived
through again for each morning up to the "Needed from" date, and for each place that the requested
food could have in the expiry order. So the time grows with all of these, multiplied together:
- the islets that run short, and the lots on each
- the days until the ship, and the days until the first shortage
- an islet's lots of food that keep until the ship, even if they share a date.

The search also starts again each time that a request has to grow, or is rounded up to sacks.

| Count | Time |
|-|-|
| 10 islets with 50 lots and nearly as many dates each, all short just before a ship in 90 days | 2 s |
| The same, made up so that each request grows for most of its mornings | 5 s |
| 200 islets with 300 lots each, all short after 300 days, with a ship in 600 | 2 minutes |

The last has no food that outlasts the ship. With 300 such lots on each islet, it would take hours.

With `--boat`, a short islet's days are also lived through again for each spare line, with all the
others at hand. So that time grows with the short islets, and with the square of the spare lines. An
islet that's still short is tried again in each round.

| Count, with half the islets short | Time with `--boat` |
|-|-|
| 10 islets with 50 lots each, and a ship in 90 days | under 1 s, plus any requests that remain |
| 20 islets with 300 lots and as many dates each, and a ship in 600 days | 46 s |
| 40 such islets | over 5 minutes |

## What's proved
The proofs cover working out each islet's figures. Reading the file and the command line, the needs
that Python gives, and sorting and printing the report are only tested. The proofs don't show that
the program never panics, or that it finishes.

**The accounts**
- In every row, opening stock, less what's sent, plus what's received, equals what's used, spoiled
  and left over. Each item that an islet has or is sent has just one row.
- Spoiled is exactly what expired unused before the day of the ship. Left over is the rest of what
  wasn't used, so none of it has expired.
- The water used is exactly the water drunk plus the water for cooking, so none counts as both.
  The cooking water and the fuel used are enough for all the food that was eaten.
- Whatever shows as received has arrived by the day of the ship, and was still good when it arrived.
- An islet's supplies are its own goods, less what it has promised, and the transfers planned to it.
  That each transfer has just one real sender and receiver is only tested.

**Each day**
- Nothing is used after its use-by day, or before it arrives.
- No food is eaten while one that expires sooner is left at hand, unless the water or fuel that's
  left that evening couldn't cook a gram of it.
- People use no more than the day takes, but for rounding. They only go short when the water at hand
  is gone, or there's no food at hand that they can cook.
- The first shortage is put down to drinking water exactly when there's too little to drink. If
  there's enough, it's put down to food exactly when the food at hand is too little even if cooked.

**The new estimate**
- It's exactly the number of days before people first get too little to drink or eat. The search
  for that day runs at least to the ship. That it goes on to the end of 9999 is only tested.
- It isn't too long. Any run of its days has enough drinking water and food in just the goods that
  have arrived and are in date during that run. So food that expires next week can't count for a
  month, nor a transfer for the days before it arrives.
- It isn't too short. Say that an islet's food could fill some number of days, with each lot eaten
  in date and a little over for rounding. It gets at least those days if it also has enough to drink,
  and the water and fuel to cook any one of its foods for all of them. This doesn't count water, fuel
  or transferred food that expires during those days. [src/bounds.stet](src/bounds.stet) shows that
  this rule and the one above leave the example's Motu Iti no answer but 17 days.
- An islet gets a request exactly when it wouldn't last until the ship, and it's for the day of the
  first shortage. That leaves out a request that's refused as too large.

**Sacks**
- Given a sack size, a request's food comes to whole sacks, and its weight is their count times that
  size. That it has no more sacks than it needs is only tested.
- It's never less food, water or fuel than would be requested without a sack size, unless it's refused
  as too large.

**The boat**
- Its day is refused exactly when it's before the count's or after the ship's.
- Each suggested line arrives on that day, and is still good then.
- The report under the suggestions counts the file's transfers, the suggested ones, and no others.
  That it keeps the rest of the file, such as the stock, the people and the sack size, is only tested.
- With its suggestions counted as planned, and the same daily needs, a second boat on that day is given
  nothing. That entering the printed lines in the file comes to the same is only tested.

## What's checked on every run
- Taken together, the suggestions cost no islet a day before the ship, and each islet that's sent
  something gains at least one. Each estimate is made with and without them. And no islet sends more
  than was counted on it. Otherwise the program would panic and print nothing.
- A request is enough, if just its amounts arrive together on any morning up to its date, with the food
  as one lot, and keep until the ship. The estimate is made again for each of those mornings, with that
  food eaten last, and just ahead of each lot that keeps until the ship. If one fell short, the program
  would panic and print no report. That those runs stand for every use-by date and every place among
  lots of that date is only tested. A request in sacks is checked after rounding.
- Python gives an islet where anyone lives some need of food and water.

## What's only tested
- Reading the file, which files and requests are refused, and printing. For drawn files with
  transfers, the printed estimates, date, cause, verdict, request and account rows are compared with
  a slow model's.
- The choice between cooking water and cooking fuel as the cause, and the order in which water,
  fuel, and foods with the same date are used. Both are compared with that model. The one that's
  named is also in the request, and fills the day if the other would.
- A request's size, and the quick search that finds it. Both are compared with that model.
- That a request without sacks isn't excessive. With a litre or a kilogram less of anything, there's
  a delivery morning and a place for its food with which people go short or can't cook in expiry order.
  With one kind of food, they go short.
- How many sacks are requested, and their water and fuel. They're compared with that model, and a
  larger sack that only adds leftovers adds no water or fuel.
- What's spare, who's served, what's sent and who's still short. They're compared with a slow model
  that tries every amount, except where several amounts fit or a sender has to hold food back. Those
  have tests of their own.
- That spare food which needs cooking never costs an islet the days that the other goods on offer
  would give it.
- That a file with the printed suggestions added is accepted, and gives the report that was under
  them.
- The Python module, and so the needs and the old estimate.
