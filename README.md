# Atoll Days of Supply

This command tells an atoll's coordinator whether each islet's water, fuel and food will last until the
next ship, and what to request if they won't. It can also suggest what a boat should carry between the
islets.

It gives two estimates. The old one divides stock by daily use. The new one follows the islet from day
to day: people eat the food that expires first, cooking takes water and fuel, and what isn't used in
time spoils. The daily needs and the old estimate come from the older Python module,
[legacy/atoll_supply.py](legacy/atoll_supply.py).

The main rules of the new estimate and the accounts are [proved](#whats-proved). That a request is enough
is [checked on every run](#whats-checked-on-every-run). Reading the file, printing and the Python module
are [only tested](#whats-only-tested).

## A first report
Write down what's on each islet one morning. That's a *count*, and it goes in a JSON file such as
[examples/one_islet.json](examples/one_islet.json):

    {
      "date": "2027-01-08",
      "next_ship": "2027-02-07",
      "foods": [
        {"name": "rice", "kcal_per_kg": 3600, "water_per_kg": 2, "fuel_per_kg": 0.1},
        {"name": "breadfruit", "kcal_per_kg": 1000, "water_per_kg": 0.5, "fuel_per_kg": 0.05}
      ],
      "request_food": "rice",
      "islets": [
        {
          "name": "Motu Iti", "adults": 12, "children": 6, "under_fives": 3,
          "stock": [
            {"item": "water", "amount": 2600},
            {"item": "fuel", "amount": 40},
            {"item": "breadfruit", "amount": 900, "use_by": "2027-01-12"},
            {"item": "rice", "amount": 150, "use_by": "2027-09-30"}
          ]
        }
      ]
    }

Each line of `stock` is a *lot*: an amount of one item, with one use-by date or none. Food is in
kilograms, and water and fuel are in litres.

Build the program, which needs Stet, Python 3.11 and a C compiler, and give it the file:

    stet build
    tmp/main examples/one_islet.json

It prints this report:

    Stock counted on 2027-01-08. Next ship on 2027-02-07, in 30 days.
    Old days are stock divided by use. New days allow for spoilage, cooking and transfers.

    Islet     Old days  New days  First shortage    Lasts until the ship?
    Motu Iti        34        17  2027-01-25, food  NO, 13 days early

    Islet     Needed from  Quantity to request
    Motu Iti  2027-01-25   142 kg of rice
    Each request must arrive all together, by the morning of its date, and keep until the ship.
    Extra goods or mixed use-by dates can leave an islet short. Enter them as transfers to check.

    Motu Iti needs 42,000 kcal and 51.9 L to drink each day. Until the ship, with no request:
    Item             Opening  Sent  Received    Used  Spoiled  Left over
    water (L)          2,600     0         0   1,962        0        638
    fuel (L)              40     0         0  25.504        0     14.496
    breadfruit (kg)      900     0         0     210      690          0
    rice (kg)            150     0         0     150        0          0
    Of the water used, 1,557 L is for drinking and 405 L for cooking.

By division, Motu Iti has 34 days of supply. But 690 kg of its breadfruit will spoil, so it really has
17, and should request 142 kg of rice. The last table is its *account*, which shows what becomes of
each item by the day of the ship.

A gap of a few grams counts as a shortage. Each portion is rounded up to a gram, and its water and fuel
to a millilitre, so rounding can cost a day.

If you move the program, keep the folder tmp/main.foreign beside it. Its exit code is 0 for any report,
1 for a mistake in the file, 2 if the file can't be read or the command line is refused, and 3 if output
was lost.

## Writing your own count
[examples/atoll.json](examples/atoll.json) is a good file to start from, and
[examples/atoll.txt](examples/atoll.txt) is its report. It has three islets and a *transfer*, which is a
plan to send goods from one islet to another. Amounts may have up to three decimal places.

| Field | What it holds |
|-|-|
| `date`, `next_ship` | These are the morning of the count, and the day that the ship is due. |
| `foods` | Each food has a `name`, its `kcal_per_kg`, and the `water_per_kg` and `fuel_per_kg` to cook it. |
| `sack_kg` | A food may also have the kilograms in its sack, as a whole number from 1 to 1,000. That only has an effect on the `request_food`, but a wrong one is refused on any food. |
| `request_food` | This is the food to ask for when food is short. Choose one that keeps, such as rice. Only lots have dates, and foods have no shelf life, so all that's needed until the ship is asked for at once. |
| `islets` | Each islet has a `name`, its numbers of `adults`, `children` (5 to 14) and `under_fives`, and its `stock`. |
| `stock` | Each lot has an `item` (`water`, `fuel` or a food), an `amount` and a `use_by`, the last day that it's good. Water and fuel may leave that out. |
| `transfers` | These are optional. Each has `from`, `to` and the date it `arrives`, with an `item`, `amount` and `use_by` from the sender's stock. It may arrive on the day of the ship or on its use-by date, but it's refused if it's later than either. |

[NOTES.md](NOTES.md) has the finer rules.

## What a request promises
A request is in whole litres and kilograms. It needn't be the least that lasts. It's enough if:
- just its amounts arrive, all together, on any morning from the day of the count to its "Needed from"
  date,
- its food comes as one lot, and
- all of it keeps until the ship.

It can be handed out as soon as it comes. A count can't tell what date the requested food will have,
and so whether it will be eaten ahead of, between or after the islet's own lots. That's its *place*,
and it changes how much water and fuel go into cooking. A request is enough for every place, even among
lots that share a date.

Nothing is promised for any other delivery, so enter it as transfers to check.
- Extra goods can do harm. More fuel, for instance, can let people cook with their drinking water.
- Food with mixed dates may fall short, for instance by rounding, or where the islet's water expires
  before the ship.
- Even food of one date may cost a day by rounding, if it's entered as several lots.

## Requesting whole sacks
If the `request_food` has a `sack_kg`, each request's food is rounded up to whole sacks. With
`"sack_kg": 25` on the example's rice, the request becomes:

    Motu Iti  2027-01-25   150 kg of rice (6 sacks)

No water or fuel is added for the part of a sack that will only be left over. But the rest of a sack
may be cooked instead of the islet's own food. If that would leave the islet short, the request has
more water or fuel than it would without sacks. It never has less, even where a sack makes some of
them needless.

The requests under `--boat` are in sacks too. Stock, transfers and the boat's suggestions needn't be.

## Suggesting what a boat should carry
`--boat DATE` suggests transfers that all arrive on that morning. DATE may be any day from the
count's to the ship's, and any other is refused with exit code 2.

    tmp/main --boat 2027-01-15 examples/atoll.json

The report then begins with the suggestions:

    Suggested transfers, to arrive on the morning of 2027-01-15:
    From  To         Quantity        Use by
    Fale  Motu Iti   142 kg of rice  2027-09-30
    Fale  Fenua Loa  695 L of water  -
    Fale  Fenua Loa  10 L of fuel    -
    The report below counts them as planned.

An islet that's still short gets a line that says whether the boat comes too late or too little is
spare on the islets that last. The usual report follows, with requests for what's still lacking, as in
[examples/boat.txt](examples/boat.txt). The file is never changed. To adopt the suggestions, add all
of them, in order, to the end of its `transfers`, and it will give that same report. Asking again for
the same day then suggests nothing more.

Only an islet that lasts until the ship sends anything. It sends its own stock that it hasn't
promised and wouldn't use before the ship, and never so much that it would stop lasting. Islets that
can be made to last are served first, and then any that can gain a day, each time from the earliest
shortage on. That's repeated until nothing is added, since an islet that has been helped may then help
another. Food that needs no cooking is sent without the rest, if that gives more days. The suggestions
have limits:
- They needn't be the best possible sharing.
- Two short islets don't swap, even if each has what the other lacks.
- Nothing is held back for a late ship. To allow for one, enter a later `next_ship`.

## The stock count
Start from [examples/atoll.json](examples/atoll.json). Food is in kilograms, and water and fuel in
litres, with up to three decimal places.

| Field | What it holds |
|-|-|
| `date`, `next_ship` | The morning of the count, and the day that the ship is due. |
| `foods` | Each food's `name` and `kcal_per_kg`, and the `water_per_kg` and `fuel_per_kg` to cook it. |
| `sack_kg` | Optional, on a food. The kilograms in a sack, as a whole number from 1 to 1,000. It only has an effect on the `request_food`, but a wrong one is refused on any food. |
| `request_food` | The food to ask for when food is short. Choose one that keeps, such as rice. Foods have no shelf life here, so all that's needed until the ship is asked for at once. |
| `islets` | Each one's `name`, `adults`, `children` (5 to 14), `under_fives` and `stock`. |
| `stock` | Lines of `item` (`water`, `fuel` or a food), `amount` and `use_by`, the last day that it's good. Water and fuel may leave that out. |
| `transfers` | Optional. Each has `from`, `to` and the date it `arrives`, with an `item`, `amount` and `use_by` from the sender's stock. It's refused if it arrives after `next_ship` or after its `use_by`. |

[NOTES.md](NOTES.md) has the finer rules.

## Daily needs
Both estimates allow each person this much a day.

| Person | Food | Drinking water |
|-|-|-|
| Adult, 15 and over | 2,300 kcal | 3 L |
| Child, 5 to 14 | 1,800 kcal | 2 L |
| Under five | 1,200 kcal | 1.3 L |

To change them, edit `ADULT`, `CHILD` and `UNDER_FIVE` in
[legacy/atoll_supply.py](legacy/atoll_supply.py), and run `stet build` again.

## What makes it slow
Without `--boat`, only an islet that needs a request takes long. Its days until the ship are lived
through again for each morning up to the "Needed from" date, and for each place that the requested
food could have in the expiry order. So the time grows with all of these, multiplied together:
- the islets that run short, and the lots on each
- the days until the ship, and the days until the first shortage
- an islet's lots of food that keep until the ship, even if they share a date.

The search also starts again each time that a request has to grow, or is rounded up to sacks.

| Count | Time |
|-|-|
| 10 islets with 50 lots and nearly as many dates each, all short just before a ship in 90 days | 2 s |
| The same, made up so that each request grows for most of its mornings | 5 s |
| 200 islets with 300 lots each, all short after 300 days, with a ship in 600 | 2 minutes |

The last has no food that outlasts the ship. With 300 such lots on each islet, it would take hours.

With `--boat`, a short islet's days are also lived through again for each spare line, with all the
others at hand. So that time grows with the short islets, and with the square of the spare lines. An
islet that's still short is tried again in each round.

| Count, with half the islets short | Time with `--boat` |
|-|-|
| 10 islets with 50 lots each, and a ship in 90 days | under 1 s, plus any requests that remain |
| 20 islets with 300 lots and as many dates each, and a ship in 600 days | 46 s |
| 40 such islets | over 5 minutes |

## What's proved
A rule that's proved holds for every count, and not just for those that the tests try. The proofs cover
working out each islet's figures. Reading the file and the command line, the needs that Python gives,
and sorting and printing the report are only tested. The proofs don't show that the program never
panics, which is to stop with an internal error, or that it finishes.

**The accounts**
- In every row, opening stock, less what's sent, plus what's received, equals what's used, spoiled
  and left over. Each item that an islet has or is sent has just one row.
- Spoiled is exactly what expired unused before the day of the ship. Left over is the rest of what
  wasn't used, so none of it has expired.
- The water used is exactly the water drunk plus the water for cooking, so none counts as both.
  The cooking water and the fuel used are enough for all the food that was eaten.
- Whatever shows as received has arrived by the day of the ship, and was still good when it arrived.
- An islet's supplies are its own goods, less what it has promised, and the transfers planned to it.
  That each transfer has just one real sender and receiver is only tested.

**Each day**
- Nothing is used after its use-by day, or before it arrives.
- No food is eaten while one that expires sooner is left at hand, unless the water or fuel that's
  left that evening couldn't cook a gram of it.
- People use no more than the day takes, but for rounding. They only go short when the water at hand
  is gone, or there's no food at hand that they can cook.
- The first shortage is put down to drinking water exactly when there's too little to drink. If
  there's enough, it's put down to food exactly when the food at hand is too little even if cooked.

**The new estimate**
- It's exactly the number of days before people first get too little to drink or eat. The search
  for that day runs at least to the ship. That it goes on to the end of 9999 is only tested.
- It isn't too long. Any run of its days has enough drinking water and food in just the goods that
  have arrived and are in date during that run. So food that expires next week can't count for a
  month, nor a transfer for the days before it arrives.
- It isn't too short. Say that an islet's food could fill some number of days, with each lot eaten
  in date and a little over for rounding. It gets at least those days if it also has enough to drink,
  and the water and fuel to cook any one of its foods for all of them. This doesn't count water, fuel
  or transferred food that expires during those days. [src/bounds.stet](src/bounds.stet) shows that
  this rule and the one above leave the example's Motu Iti no answer but 17 days.
- An islet gets a request exactly when it wouldn't last until the ship, and it's for the day of the
  first shortage. That leaves out a request that's refused as too large.

**Sacks**
- Given a sack size, a request's food comes to whole sacks, and its weight is their count times that
  size. That it has no more sacks than it needs is only tested.
- It's never less food, water or fuel than would be requested without a sack size, unless it's refused
  as too large.

**The boat**
- Its day is refused exactly when it's before the count's or after the ship's.
- Each suggested line arrives on that day, and is still good then.
- The report under the suggestions counts the file's transfers, the suggested ones, and no others.
  That it keeps the rest of the file, such as the stock, the people and the sack size, is only tested.
- With its suggestions counted as planned, and the same daily needs, a second boat on that day is given
  nothing. That entering the printed lines in the file comes to the same is only tested.

## What's checked on every run
The program tests these rules on its own answer each time, and stops sooner than print one that breaks
them. It isn't proved that it never has to.
- Taken together, the suggestions cost no islet a day before the ship, and each islet that's sent
  something gains at least one. Each estimate is made with and without them. And no islet sends more
  than was counted on it. Otherwise the program would panic and print nothing.
- A request is enough, if just its amounts arrive together on any morning up to its date, with the food
  as one lot, and keep until the ship. The estimate is made again for each of those mornings, with that
  food eaten last, and just ahead of each lot that keeps until the ship. If one fell short, the program
  would panic and print no report. That those runs stand for every use-by date and every place among
  lots of that date is only tested. A request in sacks is checked after rounding.
- Python gives an islet where anyone lives some need of food and water.

## What's only tested
The tests use worked examples and *drawn* counts, which are made up at random. Many compare the program
with a slow model, which is a separate and plainer version of the same rules.
- Reading the file, refusing files and requests, and printing are only tested. For drawn files with
  transfers, the printed estimates, date, cause, verdict, request and account rows are compared with
  the model's.
- The choice between cooking water and cooking fuel as the cause is compared with the model, and so is
  the order in which water, fuel, and foods with the same date are used. Tests also check that the one
  that's named is in the request, and fills the day if the other would.
- A request's size, and the quick search that finds it, are compared with the model.
- Tests check that a request without sacks isn't excessive. With a litre or a kilogram less of anything,
  there's a delivery morning and a place for its food with which people go short or can't cook in expiry
  order. With one kind of food, they go short.
- The number of sacks, and their water and fuel, are compared with the model. Tests also check that a
  larger sack that only adds leftovers adds no water or fuel.
- What's spare for a boat, who's served, what's sent and who's still short are compared with a model
  that tries every amount, except where several amounts fit or a sender has to hold food back. Those
  have tests of their own.
- Tests check that spare food which needs cooking never costs an islet the days that the other goods on
  offer would give it.
- Tests check that a file with the printed suggestions added is accepted, and gives the report that was
  under them.
- The Python module is only tested, and so are the needs and the old estimate that it gives.

## Changing the program
Run `stet prove --thorough`, and then `stet test --thorough --scripts`. After `stet build`,
slow/large.sh tries the largest count.

Each module in src/ begins by saying what it's for. Start at main.stet: survey.stet reads the count,
outlook.stet gathers each islet's figures from larder.stet and request.stet, boat.stet makes the
suggestions, and report.stet prints it all. A module's tests are beside it. The slow models are
day_model.tests, request_model.tests and boat_model.tests, and src/end_to_end/ tries whole reports.
