# Notes

## Open questions
- **Are the daily needs right for this atoll?** The spec gives no figures, so those in
  legacy/atoll_supply.py are placeholders for the coordinator to confirm. They cover eating and
  drinking only, and neither rain nor fishing is counted as supply.
- **May an islet use goods that it has promised to another?** Here it may not. They're set aside
  from the first day, so that a planned transfer is always there to send.
- **Should a transfer that comes too late be refused?** Here one is accepted even if it arrives after
  its use-by date or after the ship, and the sender loses it. One that's due after the ship shows as
  received and left over, even on an islet that ran dry. It could have an "On its way" column instead.
- **Should people stop cooking to save water for later days?** Here they don't. Each day's drinking
  comes first, and then food is cooked in expiry order. So another menu might last longer, and more
  fuel can shorten the estimate. Ten adults with water and tins for 30 days get 21 if they also have
  200 kg of older rice and the fuel to cook it.
- **Should a request be the very least that lasts?** Here it includes the water and fuel to cook what
  expires first, even if the islet could get by on ready food and let the rest spoil.
- **Should a request be enough even if it's used early?** Here it's only enough from its "Needed
  from" date, and the report doesn't warn of that. Used sooner, its fuel can cook food that takes more
  water. The report could warn, or ask for enough to cover any delivery day.
- **Does the requested food keep until the ship?** Here it's taken to, so with breadfruit as
  `request_food` the example asks for 13 days of it at once. Each food could have a shelf life.

## Rules that must always hold
1. Opening stock always equals stock used, spoiled and left over.
2. The same water is never counted for both drinking and cooking.
3. Expired food never extends the estimate.
4. Supplies on another islet never extend the estimate, unless a planned transfer has brought them.
5. A day only counts if everyone has enough to drink and eat, with the water and fuel to cook it.
6. The food that expires first is eaten first, as far as it can be cooked.
7. If we get what we're told to request, use it from its date, and it keeps until the ship, we last
   until the ship, whatever its use-by date.

## Other rules
- Supplies have to cover the day of the count and each day after it, but not the day of the ship.
  The new estimate runs on past the ship and ignores its cargo. It stops at the end of 9999.
- If several things are short on one day, drinking water is named first. Cooking water or fuel is
  only named if there's enough food to fill the day, were it cooked. If more of just one of them
  that morning would fill the day, that one is named. Otherwise it's what the first uncooked food
  lacked when its turn came, and water if it lacked both.
- Lots with the same use-by date are used in the file's order, with an islet's own before transfers.
- Portions are rounded up to a gram, and the water and fuel for each to a millilitre.
- The old estimate gets all that was counted on the islet, expired or not, and no transfers.
- An islet can only send what was counted on it. Enter a relay as one transfer, from end to end.
- The accounts assume that people go on using what there is after a shortage. A transfer that's
  still on its way when the ship comes is in the receiver's account, as left over or spoiled.
- A request lets the islet cook in expiry order, wherever the requested food falls in it. So a
  smaller one might do with another menu, or for a known use-by date.
- An islet where nobody lives has no estimate, but can hold and send stock.
- Names have to match exactly. A mistake in the file, even an unknown field, stops the whole report.
- To keep the arithmetic exact, the file may have up to a million people in each age group on an
  islet, 10,000 kcal and 100 L of water or fuel for a kilogram of food, and a billion kilograms and
  litres of stock in all. A request for over a billion of anything is refused.
