# Reviews

## 2027-01-08, at 4041f44
**No bug found.** Everything below was tried on the built program.

- 6,000 drawn atolls, with tied dates, transfers, and water and fuel that expire, each run plain, in
  sacks and with `--boat`. A separately written model agreed on every new estimate and account. All
  12,907 requests were enough on the deliveries drawn, and none had a sack too many. No suggestion
  cost a day, and adding the suggestions to the file always gave the report that was under them.
- About 80 odd files: the edges of `sack_kg`, amounts, dates and head counts; unusual names; repeated
  keys; other encodings; and a count cut short, doubled or nested. Also links, pipes, a full disk,
  and the first and last days for `--boat`.
- Speed: 200 drawn counts of ten islets with 50 lots and a ship in 90 days took 1.4 s at most, in
  sacks, with or without a boat. test/large.py passes. As README.md warns, many late dates are slow:
  one islet with 300 of them, short just before a ship in 600 days, took 76 s.

### For the owner to decide
These follow the tickets or NOTES.md, but could hurt or mislead a user. The worst is first. Unless it
says otherwise, each has the dates and foods of examples/atoll.json and an islet of ten adults.

1. **"Too little is spare" can be printed when plenty is.** The islet has 900 L of water, 30 L of fuel
   and 300 kg of tinned fish (use by 2029-01-31). A store where nobody lives has 400 kg more of that
   fish. `--boat 2027-01-08` sends 45 kg, and the islet lasts. Give the store 200 kg of rice
   (2027-09-30) as well, and nothing is sent: the islet is 4 days short, and "too little is spare".
   The four offers take all spare food or none. Should food that needs no cooking be offered alone?
   Also, in 13 of 1,674 drawn boats, adopting the suggestions and running again found more to send,
   sometimes enough to make another islet last. Should there be more than two rounds?
2. **Sending more than was requested can leave an islet dry, and the report doesn't warn of it.** It
   has 900 L of water, 200 kg of rice (2027-01-18) and 300 kg of fish (2028-12-08), and fish is the
   `request_food`. The request is 45 kg of fish. If that comes on the day of the count with a 20 L can
   of fuel, the water runs out 5 days before the ship. Should the line under the requests say so?
3. **A sack can need more water and fuel**, which is NOTES.md's open question. With 902 L of water,
   1 L of fuel and 344 kg of fish (2028-12-08), the request is 1 kg of rice. In 25 kg sacks it's 48 L
   of water, 2 L of fuel and one sack. The sack alone, delivered early, does leave the islet dry a day
   before the ship, so the present choice is the safer one.
4. **A sack can also make requested water needless, and it's still requested.** Two adults, with a ship
   on 2027-01-18, have 42 L of water (2027-01-12), 30 L more, 5 L of fuel and 6 kg of rice
   (2027-11-04). Fish is the `request_food`, in 25 kg sacks. They're told to request 12 L of water and
   one sack, yet the sack alone lasts on every delivery morning. The water is for rice that's now only
   left over. The ticket asks both for the request "as now" and for no water for leftovers, and
   README.md promises the second. Which should win? Three drawn requests had fuel to spare in sacks.
5. **A tie on the eve of the ship can defeat a request.** With 900 L of water, 30 L of fuel and 300 kg
   of fish (2027-02-06), the request in 25 kg sacks is 51 L of water and two sacks of rice. If the rice
   is dated 2027-02-06 too, it's only enough if the fish is eaten first, as NOTES.md assumes. Entered
   above the fish, it leaves the islet dry 2 days early. Should a request allow for either order?
6. **Rounding portions up to a gram can cost a day and a sack.** 230 kg of rice is exactly 36 days'
   food. With ample water and fuel and a ship on 2027-02-13, the report gives 35 days and "NO, 1 day
   early", and requests a whole sack. Should a gap of a few grams count as a shortage?

## 2027-01-08, at 6866dc4
**One bug found.** This review looked where the one above didn't, and all of it was tried on the
built program.

- Requests whose food comes with two use-by dates, entered as transfers from a store. Of 5,791 drawn
  requests, with 25 such deliveries each, 37 had one that fell short. That's the bug below.
- With one kind of food, a litre or a kilogram less fell short for all 12,400 requested amounts.
- 4,000 drawn boats, with up to 3,000 adults on an islet, extreme cooking needs, and empty or
  whole-lot transfers. None panicked or took a second, and adding the suggestions to the file always
  gave the report that was under them.
- The Python side: editing the daily needs and building again, stray modules and `PYTHON*` settings,
  an empty environment, a moved or linked program, no main.foreign, and 40 runs at once.
- About 20 command lines, closed input and output, 50,000 lots on an islet (1.5 s), and a ship
  mistyped as 2207 (1.7 s).

### Bug: a request can fall short when its food comes with two use-by dates
    {"date": "2027-01-08", "next_ship": "2027-02-07", "request_food": "rice",
     "foods": [
      {"name": "rice", "kcal_per_kg": 3600, "water_per_kg": 2, "fuel_per_kg": 0.1, "sack_kg": 25},
      {"name": "milk powder", "kcal_per_kg": 5000, "water_per_kg": 7, "fuel_per_kg": 0},
      {"name": "tinned fish", "kcal_per_kg": 2000, "water_per_kg": 0, "fuel_per_kg": 0}],
     "islets": [
      {"name": "Motu", "adults": 2, "children": 0, "under_fives": 0, "stock": [
        {"item": "water", "amount": 20}, {"item": "fuel", "amount": 10},
        {"item": "milk powder", "amount": 12, "use_by": "2027-12-31"},
        {"item": "tinned fish", "amount": 30, "use_by": "2027-12-31"}]},
      {"name": "Store", "adults": 0, "children": 0, "under_fives": 0, "stock": [
        {"item": "water", "amount": 1000},
        {"item": "rice", "amount": 20, "use_by": "2027-06-30"},
        {"item": "rice", "amount": 5, "use_by": "2028-06-30"}]}]}

Motu is told to request "273 L of water, 25 kg of rice (1 sack)", needed from 2027-01-10. Fill that
from the store, with three transfers that arrive on 2027-01-08: 273 L of water, and both lots of rice.

**The right answer** is a request with which Motu then lasts. All of it arrived together, in time,
and keeps until the ship. That's all that NOTES.md's rule 7, README.md and the line under the
requests ask for. None of them asks for a single date, and neighbours fill requests from what they have.

**What the program did:** with those transfers, it says "2027-02-05, drinking water  NO, 2 days early",
and asks for 11 L more. Delivered on 2027-01-10, it's 1 day early. With all 25 kg on one date, Motu
lasted for each of seven dates, on all three mornings.

It also happens in whole sacks, and without sacks, with just the dates and foods of
examples/atoll.json. Each of these has ten adults, 30 L of fuel, breadfruit dated 2027-03-31 and fish
dated 2029-01-31. The request arrives on 2027-01-08, and the islet is then "NO, 1 day early" for
drinking water, though here only by a millilitre.

| Water | Breadfruit | Fish | Request | Rice dated 2027-02-28 | Rice dated 2027-12-31 |
|-|-|-|-|-|-|
| 700 L | 40 kg | 130 kg | 470 L of water, 125 kg of rice (5 sacks of 25 kg) | 75 kg | 50 kg |
| 900 L | 150 kg | 30 kg | 343 L of water, 134 kg of rice (no sack size) | 19 kg | 115 kg |

### For the owner to decide
These follow the tickets or NOTES.md, and go on from the list above, with the same dates and foods.
The fish is dated 2028-12-08.

7. **An islet that's a litre short sends nothing, however much else it has.** One with 100 adults,
   8,999 L of water and 9,000 kg of fish would have over 5,000 kg left at the ship. Its neighbour has
   two adults, 500 L of water and no food. `--boat 2027-01-08` suggests nothing, and says of both that
   "too little is spare", so the neighbour has no food from the first day. Should the line say so when
   the goods are there, but on an islet that's short of something else?
8. **A request can be hundreds of times what would do.** Ten adults have 899 L of water, no fuel,
   200 kg of rice (2027-09-30) and 400 kg of fish. One more litre lets them last, but the request is
   385 L of water and 20 L of fuel, so that the rice is cooked first. Should the report also give the
   least that lasts, for when a boat is small?
