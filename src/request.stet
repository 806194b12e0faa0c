// Works out what an islet should ask for, to last until the ship. A request has three stages:
// 1. A draft grows from nothing, until it's enough whatever date its food has.
// 2. That's finished, loose or in sacks, so that it's also enough ahead of lots of the same date.
// 3. The finished request is checked against the real estimate.
import ./larder
import ./places { Place }
import ./rehearsal { Rehearsal }
import ./supplies { Amount, Batch, Day, Food, Goods, Item, Needs, SackKg, max_amount, whole_unit }

// Goods to arrive together by the morning of `day`, which keep at least until the ship.
pub data Request {
  day: Day,
  water: Amount,
  fuel: Amount,
  food: Food,
  grams: Amount,
  sack_kg: SackKg? = none,  // It's none if the food is sold loose.
}

// The morning on which a request really comes, and its place in the expiry order.
data Delivery { day: Day, place: Place }

// It would take more than `max_amount` of something.
pub data TooLarge {}

fn Request.delivered(self, day: Day, use_by: Day?) -> List<Goods> {
  claim every goods in result { goods.arrives == day and goods.batch.use_by == use_by }

  [(Item.water, @water), (Item.fuel, @fuel), (Item.food(@food), @grams)].map(
    ((item, amount)) => Goods { batch: Batch { item, use_by }, amount, arrives: day }
  )
}

pub fn Request.goods(self) -> List<Goods> { @delivered(@day, none) }

fn Request.added_to(self, stock: [Goods], delivery: Delivery) -> List<Goods> {
  Place { use_by, at } = delivery.place
  stock[..at] + @delivered(delivery.day, use_by) + stock[at..]
}

pub spec fn Request.has_no_part_sack(self) -> Bool {
  if @sack_kg is some(size) { @grams % (size * 1000) == 0 } else { true }
}

pub fn Request.sacks(self) -> Int? {
  claim (result is none) == (@sack_kg is none)

  // The weight is the count of sacks times their size.
  claim if @has_no_part_sack() and @sack_kg is some(size) and result is some(count) {
    @grams == count * size * 1000
  }

  @sack_kg.map(size => @grams / (size * whole_unit))
}

pub fn lasts_until(ship: Size, needs: Needs, stock: [Goods]) -> Bool {
  larder.shortage_before(ship, needs, stock) is none
}

fn Request.is_enough(self, ship: Size, needs: Needs, stock: [Goods], delivery: Delivery) -> Bool {
  lasts_until(ship, needs, @added_to(stock, delivery))
}

// Rounds the food up to whole sacks, if it's sold in them.
fn Request.rounded_up(self) -> Request {
  sack_kg = @sack_kg else return self
  grams = @grams.round_up(sack_kg * whole_unit)
  if grams > max_amount { fail TooLarge {} }
  Request { ..self, grams }
}

fn Request.raised_to(self, least: Request) -> Request {
  Request {
    ..self,
    water: max(@water, least.water),
    fuel: max(@fuel, least.fuel),
    grams: max(@grams, least.grams),
  }.rounded_up()
}

// The islet lasts whichever morning the request comes on, whether its food is eaten last of all or
// just ahead of any lot that keeps until the ship.
pub spec fn Request.is_always_enough(self, ship: Size, needs: Needs, stock: [Goods]) -> Bool {
  every day in 0..=@day {
    @is_enough(ship, needs, stock, Delivery { day, place: Place { use_by: none, at: stock.size } })
      and every at, goods in stock {
        if goods.batch.item is :food(_) and not goods.expires_before(ship - 1) {
          place = Place { use_by: goods.batch.use_by, at }
          @is_enough(ship, needs, stock, Delivery { day, place })
        }
      }
  }
}

// Makes the estimate again with each delivery, so that no request rests on a rehearsal alone.
fn Request.check(self, ship: Size, needs: Needs, stock: [Goods]) {
  claim @is_always_enough(ship, needs, stock)

  all_places = places.all(ship, stock)
  for day in 0..@day + 1 {
    if not all_places.all(place => @is_enough(ship, needs, stock, Delivery { day, place })) {
      panic("an islet that lasts in rehearsal really does")
    }
  }
}

// Grows requests for one islet.
data Search { ship: Size, needs: Needs, stock: [Goods] }

// Returns the earliest delivery, from the morning `first` on, with which the islet wouldn't last.
fn Search.first_to_fall_short(self, request: Request, to_try: [Place], first: Day) -> Delivery? {
  var morning = Rehearsal(@needs, @stock)
  for day in first..=request.day {
    if not morning.live_until(day) { panic("no day is short before the request's") }
    place = to_try.first_where(place => {
      not morning.lasts_with_request(request.delivered(day, place.use_by), place, @ship)
    }) else continue

    return Delivery { day, place }
  }

  none
}

// Offers the islet all it could want beyond the request, and adds what it uses of that. Its other
// goods are used first, since the offered ones don't expire and are listed last.
fn Search.topped_up(self, request: Request, delivery: Delivery) -> Request {
  plenty = Request { ..request, water: max_amount, fuel: max_amount, grams: max_amount }
  offered = request.added_to(@stock, delivery) + plenty.delivered(delivery.day, none)
  at_ship = larder.on_morning_of(@ship, @needs, offered)
  [water, fuel, grams] = at_ship.stock.last_items(3).map(lot => lot.used.round_up(whole_unit))
    else panic("the three offered lots are the last")
  if water + fuel + grams == 0 { panic("an islet that's short uses some of an offer") }

  more = Request {
    ..request,
    water: request.water + water,
    fuel: request.fuel + fuel,
    grams: request.grams + grams,
  }

  if [more.water, more.fuel, more.grams].any(amount => amount > max_amount) { fail TooLarge {} }
  more.rounded_up()
}

// Tops up the request until no delivery falls short. Each round starts again from `first`, since
// more fuel can cost water on a morning that had enough, and more water can cost fuel.
fn Search.made_enough_from(self, request: Request, to_try: [Place], first: Day) -> Request {
  claim if succeeds { result.day == request.day and result.food == request.food }
  claim if succeeds {
    result.sack_kg == request.sack_kg
      and result.grams >= request.grams
      and result.water >= request.water
      and result.fuel >= request.fuel
  }

  claim if succeeds and request.has_no_part_sack() { result.has_no_part_sack() }

  var grown = copy request
  while @first_to_fall_short(grown, to_try, first) is some(delivery) {
    grown = @topped_up(grown, delivery)
  }

  grown
}

// Makes the request enough with its food in any of these places: first on its own day, and then on
// every earlier morning too.
fn Search.made_enough(self, request: Request, to_try: [Place]) -> Request {
  on_its_day = @made_enough_from(request, to_try, first: request.day)
  @made_enough_from(on_its_day, to_try, first: 0)
}

// What a request grows to depends on which place falls short first. A draft settles the dates
// alone, so that a place among lots of one date only changes a request that falls short there.
fn Search.drafted(self, request: Request) -> Request {
  @made_enough(request, places.last_of_each_date(@ship, @stock))
}

fn Search.finished(self, draft: Request) -> Request {
  @made_enough(draft, places.all(@ship, @stock))
}

fn Search.finished_in_sacks(self, draft: Request, sack_kg: SackKg) -> Request {
  loose = @finished(draft)

  // The rest of a sack may be cooked ahead of food that takes less water or fuel, so a draft that
  // gains food has to be made enough again.
  rounded = Request { ..draft, sack_kg }.rounded_up()
  in_sacks = if rounded.grams == draft.grams { rounded } else { @drafted(rounded) }

  // Sacks never mean less of anything, even where they'd make some water or fuel needless.
  @finished(in_sacks.raised_to(loose))
}

// Returns the whole litres, and kilograms or sacks of `food`, that the islet needs from its first
// shortage.
pub fn to_last_until(
  ship: Size,
  needs: Needs,
  stock: [Goods],
  food: Food,
  sack_kg: SackKg? = none,
) -> Request? {
  // An islet is told to ask for something exactly when it wouldn't last, and that's then enough.
  claim if succeeds { (result is none) == lasts_until(ship, needs, stock) }
  claim if succeeds and result is some(asked) { asked.is_always_enough(ship, needs, stock) }

  // It's for the given food, and is needed from the first day that would be short.
  claim if succeeds and result is some(asked) { asked.food == food }
  claim if succeeds { larder.lasts(result?.day else ship, needs, stock) }
  claim if succeeds and result is some(asked) {
    0 <= asked.day < ship and not larder.lasts(asked.day + 1, needs, stock)
  }

  // Food that has a sack size always comes to whole sacks.
  claim if succeeds and result is some(asked) {
    asked.sack_kg == sack_kg and asked.has_no_part_sack()
  }

  shortage = try larder.shortage_before(ship, needs, stock)
  search = Search { ship, needs, stock }
  draft = search.drafted(Request { day: shortage.day, water: 0, fuel: 0, food, grams: 0 })
  request = if sack_kg is some(size) {
    search.finished_in_sacks(draft, size)
  } else {
    search.finished(draft)
  }

  request.check(ship, needs, stock)
  request
}

pub proof fn sacks_never_mean_less(
  ship: Size,
  needs: Needs,
  stock: [Goods],
  food: Food,
  sack_kg: SackKg,
) {
  claim if to_last_until(ship, needs, stock, food, sack_kg) succeeds
      and to_last_until(ship, needs, stock, food) succeeds {
    in_sacks = to_last_until(ship, needs, stock, food, sack_kg)
    loose = to_last_until(ship, needs, stock, food)
    (in_sacks?.grams else 0) >= (loose?.grams else 0)
      and (in_sacks?.water else 0) >= (loose?.water else 0)
      and (in_sacks?.fuel else 0) >= (loose?.fuel else 0)
  }
}
