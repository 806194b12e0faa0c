# Notes

## Open questions
- **Are the daily needs right for this atoll?** The spec gives no figures, so those in
  legacy/atoll_supply.py are placeholders for the coordinator to confirm. They cover eating and
  drinking only, and neither rain nor fishing is counted as supply.
- **May an islet use goods that it has promised to another?** Here it may not. They're set aside
  from the first day, so that a planned transfer is always there to send.
- **Should people stop cooking to save water for later days?** Here they don't. Each day's drinking
  comes first, and then food is cooked in expiry order. So another menu might last longer.

## Rules that must always hold
1. Opening stock always equals stock used, spoiled and left over.
2. The same water is never counted for both drinking and cooking.
3. Expired food never extends the estimate.
4. Supplies on another islet never extend the estimate, unless a planned transfer has brought them.
5. A day only counts if everyone has enough to drink and eat, with the water and fuel to cook it.
6. The food that expires first is eaten first, as far as it can be cooked.
7. If we get what we're told to request, we last until the ship.
