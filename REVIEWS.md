# Reviews

## 2027-01-08, at 4041f44
**No bug found.** Everything below was tried on the built program.

- 6,000 drawn atolls, with tied dates, transfers, and water and fuel that expire, each run plain, in
  sacks and with `--boat`. A separately written model agreed on every new estimate and account. All
  12,907 requests were enough on the deliveries drawn, and none had a sack too many. No suggestion
  cost a day, and adding the suggestions to the file always gave the report that was under them.
- About 80 odd files: the edges of `sack_kg`, amounts, dates and head counts; unusual names; repeated
  keys; other encodings; and a count cut short, doubled or nested. Also links, pipes, a full disk,
  and the first and last days for `--boat`.
- Speed: 200 drawn counts of ten islets with 50 lots and a ship in 90 days took 1.4 s at most, in
  sacks, with or without a boat. test/large.py passes. As README.md warns, many late dates are slow:
  one islet with 300 of them, short just before a ship in 600 days, took 76 s.

### For the owner to decide
These follow the tickets or NOTES.md, but could hurt or mislead a user. The worst is first. Unless it
says otherwise, each has the dates and foods of examples/atoll.json and an islet of ten adults.

1. **"Too little is spare" can be printed when plenty is.** The islet has 900 L of water, 30 L of fuel
   and 300 kg of tinned fish (use by 2029-01-31). A store where nobody lives has 400 kg more of that
   fish. `--boat 2027-01-08` sends 45 kg, and the islet lasts. Give the store 200 kg of rice
   (2027-09-30) as well, and nothing is sent: the islet is 4 days short, and "too little is spare".
   The four offers take all spare food or none. Should food that needs no cooking be offered alone?
   Also, in 13 of 1,674 drawn boats, adopting the suggestions and running again found more to send,
   sometimes enough to make another islet last. Should there be more than two rounds?
2. **Sending more than was requested can leave an islet dry, and the report doesn't warn of it.** It
   has 900 L of water, 200 kg of rice (2027-01-18) and 300 kg of fish (2028-12-08), and fish is the
   `request_food`. The request is 45 kg of fish. If that comes on the day of the count with a 20 L can
   of fuel, the water runs out 5 days before the ship. Should the line under the requests say so?
3. **A sack can need more water and fuel**, which is NOTES.md's open question. With 902 L of water,
   1 L of fuel and 344 kg of fish (2028-12-08), the request is 1 kg of rice. In 25 kg sacks it's 48 L
   of water, 2 L of fuel and one sack. The sack alone, delivered early, does leave the islet dry a day
   before the ship, so the present choice is the safer one.
4. **A sack can also make requested water needless, and it's still requested.** Two adults, with a ship
   on 2027-01-18, have 42 L of water (2027-01-12), 30 L more, 5 L of fuel and 6 kg of rice
   (2027-11-04). Fish is the `request_food`, in 25 kg sacks. They're told to request 12 L of water and
   one sack, yet the sack alone lasts on every delivery morning. The water is for rice that's now only
   left over. The ticket asks both for the request "as now" and for no water for leftovers, and
   README.md promises the second. Which should win? Three drawn requests had fuel to spare in sacks.
5. **A tie on the eve of the ship can defeat a request.** With 900 L of water, 30 L of fuel and 300 kg
   of fish (2027-02-06), the request in 25 kg sacks is 51 L of water and two sacks of rice. If the rice
   is dated 2027-02-06 too, it's only enough if the fish is eaten first, as NOTES.md assumes. Entered
   above the fish, it leaves the islet dry 2 days early. Should a request allow for either order?
6. **Rounding portions up to a gram can cost a day and a sack.** 230 kg of rice is exactly 36 days'
   food. With ample water and fuel and a ship on 2027-02-13, the report gives 35 days and "NO, 1 day
   early", and requests a whole sack. Should a gap of a few grams count as a shortage?
