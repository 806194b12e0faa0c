# Notes

## Rules that must always hold
1. Opening stock always equals stock used, spoiled and left over.
2. The same water is never counted for both drinking and cooking.
3. Expired food never extends the estimate.
4. Supplies on another islet never extend the estimate, unless a planned transfer has brought them.
5. A day only counts if everyone has enough to drink and eat, with the water and fuel to cook it.
6. The food that expires first is eaten first, as far as it can be cooked.
7. An islet lasts if just what it requested arrives together, on any morning up to its date, with the
   food as one lot, and keeps until the ship. That lot may have any place among the islet's own. If
   the food is entered as several lots, even of one date, rounding may cost a day. Nothing is promised
   for extra goods or mixed use-by dates.
8. Whatever an account shows as received has arrived by the day of the ship, and was still good when
   it arrived.
9. No suggestion for the boat costs any islet a day before the ship, and each islet that's sent
   something gains at least one.
10. If the suggested lines are added, in order, to the end of the file's transfers, the file is
    accepted and gives exactly the report that was printed under them. Asking again for the same day
    then suggests nothing more.
11. A requested food that has a sack size always comes to whole sacks, and its printed weight is the
    printed count of sacks times that size. It's never less than would be requested without one.

## Other rules

### The file
- Names have to match exactly. A mistake in the file, even an unknown field, stops the whole report.
- Whole numbers are written without a point, so a `sack_kg` of 25.0 is refused.
- An islet can only send what was counted on it. Enter a relay as one transfer, from end to end.
- The message for a late transfer gives the date that it misses, which is the ship's if it misses both
  that and its use-by date.
- To keep the arithmetic exact, the file may have up to a million people in each age group on an
  islet, 10,000 kcal and 100 L of water or fuel for a kilogram of food, and a billion kilograms and
  litres of stock in all.

### The estimates
- The daily needs cover eating and drinking only, and neither rain nor fishing is counted as supply.
- Promised goods are set aside from the first day, so a planned transfer is always there to send.
- Each day's drinking comes first. Then people cook in expiry order, even where that costs them
  drinking water later. So another menu might last longer, and more fuel can shorten the estimate.
- Lots with the same use-by date are used in the file's order, with an islet's own before transfers.
- Supplies have to cover the day of the count and each day after it, but not the day of the ship.
  The new estimate runs on past the ship and ignores its cargo. It stops at the end of 9999.
- If several things are short on one day, drinking water is named first. Cooking water or fuel is
  only named if there's enough food to fill the day, were it cooked. If more of just one of them
  that morning would fill the day, that one is named. Otherwise it's what the first uncooked food
  lacked when its turn came, and water if it lacked both.
- The old estimate gets all that was counted on the islet, expired or not, and no transfers.
- The accounts assume that people go on using what there is after a shortage.
- An islet where nobody lives has no estimate, but can hold and send stock.

### Requests
- A request grows from nothing. While some delivery of it falls short, it grows by what the islet would
  use of an unlimited offer that morning, rounded up to whole litres, and kilograms or sacks. So it
  includes the water and fuel to cook in expiry order. Its "Needed from" morning is settled first, and
  then all mornings, from the earliest. On each, the food is tried with no use-by date, and then with
  each date from the eve of the ship on. It grows in these stages:
  1. It's made enough with its food eaten after the islet's lots of the same date.
  2. With a sack size, its food is rounded up and stage 1 is repeated. Each amount is then raised to
     that of the finished request without sacks, if it's less.
  3. It's made enough with its food in every place among lots of one date, from first to last.
- A request for over a billion kilograms or litres of anything is refused, even if it's only the last
  sack that takes it over.

### The boat
- A sender can spare even what would spoil before the ship, unless that expires before the boat comes.
  Earlier suggestions count as planned.
- Lots of one item and use-by date are added up into one line, which is rounded down to whole litres
  or kilograms. It's listed where the first of them is in the islet's stock, even if that's used up.
- Short islets are served one at a time. Every round has the same order, which is by their first
  shortage before any suggestion, with ties in the file's order. Lines are printed in the order made,
  and aren't merged.
- Six offers are compared, each from all senders together: water; water and fuel; water and food;
  all three; water and ready food; water, fuel and ready food. Ready food takes neither water nor fuel
  to cook. The first that gives the most days, up to the ship, is taken.
- Its lines go water, fuel, food; then by use-by date, with none last; then by the file's order of
  islets and stock. From the last to the first, each is dropped if the islet still has at least the
  offer's days, or else lowered to a whole amount that keeps them where one less wouldn't. That's
  repeated until nothing can be cut.
- A sender has to last with the lines as they've been cut. If it wouldn't, they're taken from first
  to last, and each that would stop it lasting is only spare up to an amount that doesn't, where one
  more would. Then the offers to that short islet are made again.
- A mistake in the file is reported ahead of a DATE that's before the count or after the ship, but not
  ahead of one that isn't a date at all.
