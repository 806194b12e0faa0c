# Notes

## Open questions
1. Does rule 7 cover food that has one date, but is entered as several lots? Each lot's portion is
   rounded up, which can cost a millilitre, and so a day. Ten adults with ample water, 0.39 L of fuel
   and a ship in ten days request 6 L of fuel and 64 kg of rice. That lasts as one lot, but not as
   30 kg and 34 kg. For now it's promised as one lot, since the cure would change other requests or
   estimates.
2. Should a request in sacks grow when only the loose one falls short among lots of one date? "Other
   requests stay as they are" says no, and "sacks never lower water and fuel" says yes. For now it's
   raised to the loose one, and made enough again.

## Rules that must always hold
1. Opening stock always equals stock used, spoiled and left over.
2. The same water is never counted for both drinking and cooking.
3. Expired food never extends the estimate.
4. Supplies on another islet never extend the estimate, unless a planned transfer has brought them.
5. A day only counts if everyone has enough to drink and eat, with the water and fuel to cook it.
6. The food that expires first is eaten first, as far as it can be cooked.
7. If just what we requested arrives together, on any morning up to its date, with one date on its
   food, and keeps until the ship, we last, wherever that food is eaten among our lots of that date.
   Nothing is promised for extra goods or mixed use-by dates.
8. Whatever an account shows as received has arrived by the day of the ship, and was still good when
   it arrived.
9. No suggestion for the boat costs any islet a day before the ship, and each islet that's sent
   something gains at least one.
10. If the suggested lines are added, in order, to the end of the file's transfers, the file is
    accepted and gives exactly the report that was printed under them.
11. A requested food that has a sack size always comes to whole sacks, and is never less than would
    be requested without one.
12. The printed weight is always the printed count of sacks times the sack size.
13. The rules for sacks change nothing in the output for a file with no sack size.
14. If the boat's suggestions are adopted, asking again for the same day suggests nothing more.

## Other rules
- The daily needs are those in README.md. They cover eating and drinking only, and neither rain nor
  fishing is counted as supply.
- Promised goods are set aside from the first day, so a planned transfer is always there to send.
- Each day's drinking comes first. Then people cook in expiry order, even where that costs them
  drinking water later. So another menu might last longer, and more fuel can shorten the estimate.
- Supplies have to cover the day of the count and each day after it, but not the day of the ship.
  The new estimate runs on past the ship and ignores its cargo. It stops at the end of 9999.
- If several things are short on one day, drinking water is named first. Cooking water or fuel is
  only named if there's enough food to fill the day, were it cooked. If more of just one of them
  that morning would fill the day, that one is named. Otherwise it's what the first uncooked food
  lacked when its turn came, and water if it lacked both.
- Lots with the same use-by date are used in the file's order, with an islet's own before transfers.
- Portions are rounded up to a gram, and the water and fuel for each to a millilitre.
- The old estimate gets all that was counted on the islet, expired or not, and no transfers.
- An islet can only send what was counted on it. Enter a relay as one transfer, from end to end.
- The accounts assume that people go on using what there is after a shortage.
- A transfer may arrive on the day of the ship, or on its use-by date. A later one is a mistake in
  the file. Its message gives the date that it misses, which is the ship's if it misses both.
- A request is first made enough for delivery on its "Needed from" date, and then for every earlier
  morning too. While a delivery falls short, the request grows by what the islet would use of an
  unlimited offer on that morning, rounded up to whole litres and kilograms. The earliest morning is
  taken first, with no use-by date and then with each date from the eve of the ship on.
- That's done first with the food eaten after the islet's lots of its date. It's then done again with
  every place among them, from first to last, so a request that's enough in those doesn't change.
- A request includes the water and fuel to cook in expiry order, wherever the requested food falls
  in it. So it needn't be the very least that lasts.
- With a sack size, the food is rounded up between those two steps, and the first is repeated. Each
  amount is then raised to what would be requested without sacks, if it's less. Whenever the request
  grows, its food is kept in whole sacks.
- `sack_kg` is written without a point, as the file's other whole numbers are, so 25.0 is refused.
- Foods have no shelf life, and only lots have dates. The requested food is taken to keep until the
  ship.
- An islet where nobody lives has no estimate, but can hold and send stock.
- Names have to match exactly. A mistake in the file, even an unknown field, stops the whole report.
- To keep the arithmetic exact, the file may have up to a million people in each age group on an
  islet, 10,000 kcal and 100 L of water or fuel for a kilogram of food, and a billion kilograms and
  litres of stock in all. A request for over a billion of anything is refused, even if it's only
  the last sack that takes it over.

## Other rules, for `--boat`
- Only an islet that lasts until the ship can send, including one where nobody lives. It can spare
  its own counted stock that it hasn't promised and wouldn't use before the ship, even what would
  spoil, unless that expires before the boat comes. Earlier suggestions count as planned.
- Lots of one item and use-by date are added up into one line, which is rounded down to whole litres
  or kilograms. Its place in the islet's stock is that of the first of them, even if that's used up.
- Short islets are served one at a time, by their first shortage before any suggestion, with ties in
  the file's order. A first round helps those that can be made to last until the ship, and a second,
  in the same order, any that can still gain a day. Both are repeated, in that same order, until
  neither adds anything. Lines are printed in the order made, and aren't merged.
- Six offers are compared, each from all senders together: water; water and fuel; water and food;
  all three; water and ready food; water, fuel and ready food. Ready food takes neither water nor fuel
  to cook. The first that gives the most days, up to the ship, is taken.
- Its lines go water, fuel, food; then by use-by date, with none last; then by the file's order of
  islets and stock. From the last to the first, each is dropped if the islet still has at least the
  offer's days, or else lowered to a whole amount that keeps them where one less wouldn't. That's
  repeated until nothing can be cut.
- A sender has to last with the lines as they've been cut. If it wouldn't, they're taken from first
  to last, and each that would stop it lasting is only spare up to an amount that doesn't, where one
  more would. Then the offers to that short islet are made again.
- A DATE outside the days from the count to the ship is refused with exit code 2. A mistake in the
  file is reported ahead of that, unless DATE isn't a date at all.
