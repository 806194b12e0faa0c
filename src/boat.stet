// Suggests what a boat should carry between the islets.
import ./cargo
import ./larder
import ./legacy { Legacy }
import ./rehearsal { Rehearsal }
import ./spare
import ./supplies { Day, Goods, Needs, whole_unit }
import ./survey { Atoll }
import ./transfers { Transfer, all_arrive_on }

pub data Suggestions {
  day: Day,
  lines: List<Transfer>,
  still_short: List<StillShort>,
  planned: Atoll,  // It has the lines at the end of its plan.
}

pub data StillShort { name: Text, first_shortage: Day }

// An islet goes by its position in the file, both here and in the atoll.
type Boat { day: Day, needs: List<Needs> }

// Returns an islet's days, counting no further than the ship.
fn Boat.days_of(self, atoll: Atoll, islet: Int) -> Day {
  ship = atoll.days_to_ship
  larder.shortage_before(ship, @needs[islet], atoll.islets[islet].supplies)?.day else ship
}

fn Boat.spare_for(self, atoll: Atoll, receiver: Str) -> List<Transfer> {
  claim all_arrive_on(@day, result)

  var lines = List<Transfer>()
  for sender, islet in atoll.islets {
    for goods in spare.of_islet(islet, @needs[sender], @day, atoll.days_to_ship) {
      lines.push(Transfer { from: islet.name, to: receiver, goods })
    }
  }

  lines
}

fn Boat.can_send(self, atoll: Atoll, sender: Int, lines: [Transfer]) -> Bool {
  var rest = Rehearsal(@needs[sender], atoll.islets[sender].supplies_under(atoll.plan + lines))
  rest.live_until(atoll.days_to_ship)
}

// Lowers what a sender offers, if it wouldn't last with its part of the load. Sending unused food
// can do that, since it's taken from the first lots of its batch, and so changes the order of the
// meals.
fn Boat.hold_back(self, atoll: Atoll, sender: Int, load: [Transfer], edit offered: [Transfer]) {
  claim if all_arrive_on(@day, old offered) { all_arrive_on(@day, offered) }

  var own = load.filter(line => line.from == atoll.islets[sender].name)
  if own.is_empty() or @can_send(atoll, sender, own) { return }

  for at, line in copy own {
    if @can_send(atoll, sender, own[..at + 1]) { continue }
    too_much = cargo.lowered(line.goods.amount, amount => {
      own[at].goods.amount = amount
      not @can_send(atoll, sender, own[..at + 1])
    })

    edit limit = offered.first_where(
      other => other.from == line.from and other.goods.batch == line.goods.batch
    ) else panic("only what was offered is loaded")
    limit.goods.amount = too_much - whole_unit
    own[at] = limit
  }
}

// Returns lines that give the islet at least these days and leave each sender lasting, or none.
fn Boat.load_for(self, atoll: Atoll, receiver: Int, least_days: Day) -> List<Transfer> {
  claim all_arrive_on(@day, result)

  islet = atoll.islets[receiver]
  var morning = Rehearsal(@needs[receiver], islet.supplies)
  if not morning.live_until(@day) { return [] }

  var offered = @spare_for(atoll, islet.name)
  loop {
    load = cargo.choose(offered, morning, least_days, atoll.days_to_ship)
    before = copy offered
    for sender in 0..atoll.islets.size { @hold_back(atoll, sender, load, edit offered) }
    if offered == before { return load }
  }
}

// Serves the short islets twice over: those that can be made to last, and then any that can gain a
// day.
fn Boat.share_out(self, atoll: Atoll) -> Suggestions {
  proved require @day <= atoll.days_to_ship
  claim @only_helps(atoll, result)
  claim result.planned.plan == atoll.plan + result.lines
  claim result.planned.days_to_ship == atoll.days_to_ship
  claim all_arrive_on(@day, result.lines)

  ship = atoll.days_to_ship
  order =
    List.filled_by(atoll.islets.size, islet => islet).sorted_by(islet => @days_of(atoll, islet))
  var planned = copy atoll, lines = List<Transfer>()
  for must_last in [true, false] {
    for islet in order {
      days = @days_of(planned, islet)
      if days == ship { continue }
      load = @load_for(planned, islet, if must_last { ship } else { days + 1 })
      planned = planned.with_transfers(load)
      lines += load
    }
  }

  still_short = order
    .map(islet => StillShort {
      name: atoll.islets[islet].name,
      first_shortage: @days_of(planned, islet),
    })
    .filter(islet => islet.first_shortage < ship)
  suggested = Suggestions { day: @day, lines, still_short, planned }

  @check(atoll, suggested)
  suggested
}

// If the suggestions are adopted, asking again for the same day brings no more.
pub proof fn asking_again_adds_nothing(atoll: Atoll, day: Day, needs: List<Needs>) {
  require day <= atoll.days_to_ship

  spec boat = Boat { day, needs }
  claim boat.share_out(boat.share_out(atoll).planned).lines.is_empty()
}

// No islet loses a day before the ship, and each that's sent something gains one.
spec fn Boat.only_helps(self, atoll: Atoll, suggested: Suggestions) -> Bool {
  every islet in 0..atoll.islets.size {
    gain = @days_of(suggested.planned, islet) - @days_of(atoll, islet)
    gain >= 0 and every line in suggested.lines { line.to != atoll.islets[islet].name or gain >= 1 }
  }
}

// Makes each estimate again, so that no suggestion rests on a rehearsal alone.
fn Boat.check(self, atoll: Atoll, suggested: Suggestions) {
  claim @only_helps(atoll, suggested)

  for islet in 0..atoll.islets.size {
    (before, after) = (@days_of(atoll, islet), @days_of(suggested.planned, islet))
    if after < before { panic("no suggestion costs an islet a day") }
    if after == before and suggested.lines.any(line => line.to == atoll.islets[islet].name) {
      panic("an islet that's sent something gains a day")
    }
  }
}

// The boat's day isn't one from the count's to the ship's.
pub data OutOfRange {}

// Suggests transfers that all arrive on the morning of `day`.
pub fn suggest(atoll: Atoll, day: Day) -> Suggestions {
  claim fails == (day < 0 or day > atoll.days_to_ship)

  // The report counts just the file's transfers and then these, which come on the day, and in date.
  claim if succeeds { result.planned.plan == atoll.plan + result.lines }
  claim if succeeds { result.day == day and all_arrive_on(day, result.lines) }

  if not 0 <= day <= atoll.days_to_ship { fail OutOfRange {} }
  Boat { day, needs: atoll.islets.map(islet => Legacy.daily_needs(islet.people)) }.share_out(atoll)
}
