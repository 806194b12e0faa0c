// Suggests what a boat should carry between the islets.
import ./cargo
import ./halving
import ./larder
import ./legacy { Legacy }
import ./rehearsal { Rehearsal }
import ./spare
import ./supplies { Day, Goods, Needs }
import ./survey { Atoll }
import ./transfers { Transfer, all_arrive_on }

pub data Suggestions {
  day: Day,
  lines: List<Transfer>,
  still_short: List<StillShort>,
  planned: Atoll,  // It has the lines at the end of its plan.
}

pub data StillShort { name: Text, first_shortage: Day }

// Where an islet is in the file, and so in an atoll's islets and a boat's needs.
type Position = Int

type Boat { day: Day, needs: List<Needs> }

// Returns an islet's days, counting no further than the ship.
fn Boat.days_of(self, atoll: Atoll, at: Position) -> Day {
  ship = atoll.days_to_ship
  larder.shortage_before(ship, @needs[at], atoll.islets[at].supplies)?.day else ship
}

fn Boat.spare_for(self, atoll: Atoll, to: Str) -> List<Transfer> {
  claim all_arrive_on(@day, result)

  var lines = List<Transfer>()
  for sender, islet in atoll.islets {
    for goods in spare.of_islet(islet, @needs[sender], @day, atoll.days_to_ship) {
      lines.push(Transfer { from: islet.name, to, goods })
    }
  }

  lines
}

fn Boat.can_send(self, atoll: Atoll, sender: Position, lines: [Transfer]) -> Bool {
  kept = atoll.islets[sender].supplies_under(atoll.plan + lines)
  var rehearsal = Rehearsal(@needs[sender], kept)
  rehearsal.live_until(atoll.days_to_ship)
}

// Returns the lines of the load that their sender has to hold some of back, to last until the ship.
// Each has the amount that can be sent. Even unused food can cost a sender days, since what's sent
// is taken from the first lots of its batch, and so changes the order of the meals.
fn Boat.limits_on(self, atoll: Atoll, sender: Position, load: [Transfer]) -> List<Transfer> {
  own = load.filter(line => line.from == atoll.islets[sender].name)
  if own.is_empty() or @can_send(atoll, sender, own) { return [] }

  // The sender lasts with the lines so far, so it can always send none of the next.
  var sent = List<Transfer>(), limits = List<Transfer>()
  for last, line in own {
    sent.push(line)
    if @can_send(atoll, sender, sent) { continue }
    most = halving.just_fitting(line.goods.amount, amount => {
      sent[last].goods.amount = amount
      @can_send(atoll, sender, sent)
    })

    sent[last].goods.amount = most
    limits.push(sent[last])
  }

  limits
}

fn lower_offer(edit offered: [Transfer], limit: Transfer) {
  claim every day: Day {
    if all_arrive_on(day, old offered) { all_arrive_on(day, offered) }
  }

  edit limited = offered.first_where(
    line => line.from == limit.from and line.goods.batch == limit.goods.batch
  ) else panic("only what was offered is loaded")
  limited.goods.amount = limit.goods.amount
}

// Returns lines that give the islet at least these days and leave each sender lasting, or none.
fn Boat.load_for(self, atoll: Atoll, receiver: Position, least_days: Day) -> List<Transfer> {
  claim all_arrive_on(@day, result)

  islet = atoll.islets[receiver]
  var morning = Rehearsal(@needs[receiver], islet.supplies)
  if not morning.live_until(@day) { return [] }

  var offered = @spare_for(atoll, islet.name)
  loop {
    load = cargo.choose(offered, morning, least_days, atoll.days_to_ship)
    var limits = List<Transfer>()
    for sender in 0..atoll.islets.size { limits += @limits_on(atoll, sender, load) }
    if limits.is_empty() { return load }

    // The load is chosen again, since other goods may make up for what's held back.
    for limit in limits { lower_offer(edit offered, limit) }
  }
}

fn Boat.by_first_shortage(self, atoll: Atoll) -> List<Position> {
  claim every at: Position { result.has(at) == (0 <= at < atoll.islets.size) }

  List.filled_by(atoll.islets.size, at => at).sorted_by(at => @days_of(atoll, at))
}

// Returns what an islet is sent when its turn comes.
fn Boat.help_for(self, atoll: Atoll, receiver: Position, must_last: Bool) -> List<Transfer> {
  claim all_arrive_on(@day, result)

  (days, ship) = (@days_of(atoll, receiver), atoll.days_to_ship)
  if days == ship { return [] }
  @load_for(atoll, receiver, if must_last { ship } else { days + 1 })
}

spec fn Boat.has_nothing_to_send(self, atoll: Atoll) -> Bool {
  every receiver in 0..atoll.islets.size {
    @help_for(atoll, receiver, must_last: true).is_empty()
      and @help_for(atoll, receiver, must_last: false).is_empty()
  }
}

// Gives each islet its turn, and returns the lines that this adds to the plan.
fn Boat.serve(self, edit planned: Atoll, order: [Position], must_last: Bool) -> List<Transfer> {
  proved require @day <= planned.days_to_ship
  claim planned.plan == old planned.plan + result and all_arrive_on(@day, result)
  claim planned.days_to_ship == old planned.days_to_ship
    and planned.islets.size == old planned.islets.size
  claim result.is_empty()
    == every receiver in order { @help_for(old planned, receiver, must_last).is_empty() }
  claim if result.is_empty() { identical(planned, old planned) }

  var lines = List<Transfer>()
  for receiver in order {
    load = @help_for(planned, receiver, must_last)
    if load.is_empty() { continue }
    planned = planned.with_transfers(load)
    lines += load
  }

  lines
}

// Serves the short islets in two rounds: those that can be made to last, and then any that can gain
// a day. One that's been helped may then help another, so both are repeated until they add nothing.
fn Boat.share_out(self, atoll: Atoll) -> Suggestions {
  proved require @day <= atoll.days_to_ship
  claim @only_helps(atoll, result)
  claim result.planned.plan == atoll.plan + result.lines
  claim result.planned.days_to_ship == atoll.days_to_ship
  claim all_arrive_on(@day, result.lines)
  claim @has_nothing_to_send(result.planned)
  claim if @has_nothing_to_send(atoll) { result.lines.is_empty() }

  ship = atoll.days_to_ship
  order = @by_first_shortage(atoll)
  var planned = copy atoll, lines = List<Transfer>()
  loop {
    invariant planned.islets.size == atoll.islets.size
    invariant if @has_nothing_to_send(atoll) { lines.is_empty() and identical(planned, atoll) }

    to_last = @serve(edit planned, order, must_last: true)
    to_gain = @serve(edit planned, order, must_last: false)
    if to_last.is_empty() and to_gain.is_empty() { break }
    lines += to_last + to_gain
  }

  still_short = order
    .map(at => StillShort { name: atoll.islets[at].name, first_shortage: @days_of(planned, at) })
    .filter(short => short.first_shortage < ship)
  suggested = Suggestions { day: @day, lines, still_short, planned }

  @check(atoll, suggested)
  suggested
}

// If the suggestions are adopted, asking again for the same day brings no more. This is only here
// to be proved.
pub fn asking_again_adds_nothing(atoll: Atoll, day: Day, needs: List<Needs>) -> Bool {
  require day <= atoll.days_to_ship
  claim result

  boat = Boat { day, needs }
  boat.share_out(boat.share_out(atoll).planned).lines.is_empty()
}

// No islet loses a day before the ship, and each that's sent something gains one.
spec fn Boat.only_helps(self, atoll: Atoll, suggested: Suggestions) -> Bool {
  every at in 0..atoll.islets.size {
    gain = @days_of(suggested.planned, at) - @days_of(atoll, at)
    gain >= 0 and every line in suggested.lines { line.to != atoll.islets[at].name or gain >= 1 }
  }
}

// Makes each estimate again, so that no suggestion rests on a rehearsal alone.
fn Boat.check(self, atoll: Atoll, suggested: Suggestions) {
  claim @only_helps(atoll, suggested)

  for at in 0..atoll.islets.size {
    (before, after) = (@days_of(atoll, at), @days_of(suggested.planned, at))
    if after < before { panic("no suggestion costs an islet a day") }
    if after == before and suggested.lines.any(line => line.to == atoll.islets[at].name) {
      panic("an islet that's sent something gains a day")
    }
  }
}

// The boat's day isn't one from the count's to the ship's.
pub data OutOfRange {}

// Suggests transfers that all arrive on the morning of `day`.
pub fn suggest(atoll: Atoll, day: Day) -> Suggestions {
  claim fails == (day < 0 or day > atoll.days_to_ship)

  // The report counts just the file's transfers and then these, which come on the day, and in date.
  claim if succeeds { result.planned.plan == atoll.plan + result.lines }
  claim if succeeds { result.day == day and all_arrive_on(day, result.lines) }

  if not 0 <= day <= atoll.days_to_ship { fail OutOfRange {} }
  Boat { day, needs: atoll.islets.map(islet => Legacy.daily_needs(islet.people)) }.share_out(atoll)
}
