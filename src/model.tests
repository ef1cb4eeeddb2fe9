// A slow, plain version of one day in the workshop, in whole hours. It uses nothing of the
// server's, and gives its answers as lines of text, to compare with a reply's.
import ./scenes { building, cabinet_a, cabinet_b, deliver, ground, spray_room, store }

// The workshop gets a second floor, with one room.
pub const upstairs = 7
pub const attic = 8

pub const places = [building, ground, store, cabinet_a, cabinet_b, spray_room, upstairs, attic]

pub const storage = [store, cabinet_a, cabinet_b, spray_room, attic]
pub const classes = [scenes.solvent, scenes.paint, scenes.aerosol]

// Nothing happens before the first hour, and nothing changes from the hour before `no_end` on.
pub const first_hour = 6
pub const no_end = 23

pub fn clock(hour: Int) -> Text { "{hour.zero_pad(2)}:00" }

pub type Level = building | floor | room | cabinet

// From the building down to the place itself.
fn path_to(place: Int) -> List<Int> {
  if place == building { return [building] }
  if place == ground or place == upstairs { return [building, place] }
  if place == attic { return [building, upstairs, attic] }
  if place == store or place == spray_room { return [building, ground, place] }
  [building, ground, store, place]
}

// `nanos` are billionths of a liter or a kilogram.
pub data Measured { text: Text, nanos: Int }

// Some are exactly twice others, so that totals often land on a limit.
pub fn sizes_of(class: Int) -> List<Measured> {
  sizes = if class == scenes.aerosol {
    [
      ("8oz", 226_796_185),
      ("1lb", 453_592_370),
      ("453.5923g", 453_592_300),
      ("1.5kg", 1_500_000_000),
    ]
  } else {
    [
      ("1us_pt", 473_176_473),
      ("1us_qt", 946_352_946),
      ("946.3529ml", 946_352_900),
      ("0.5imp_gal", 2_273_045_000),
    ]
  }

  sizes.map(((text, nanos)) => Measured { text, nanos })
}

// Amounts count hundredths of a nano, since they're multiplied by a percentage.
fn shown(class: Int, amount: Int) -> Text {
  number = "{amount / 100_000_000_000}.{(amount % 100_000_000_000).zero_pad(11)}"
  "{number.without_trailing_zeros()} {if class == scenes.aerosol { "kg" } else { "l" }}"
}

pub type Kind = total | open | waste
pub type State = sealed | open | waste | empty
pub type Deed = deliver(Int) | move(Int) | remove | open | empty | discard
pub type Subject = class(Int) | group(Int)

pub data Goods { class: Int, size: Measured, count: Int = 1, state: State = :sealed }
pub data Cap { place: Int, on: Subject, kind: Kind, most: Measured?, hour: Int }
pub data Recount { class: Int, open: Int = 100, waste: Int = 100, empty: Int = 0, hour: Int = 0 }
pub data Apart { class: Int, other: Int, level: Level?, hour: Int }
pub data Grouping { group: Int, members: List<Int>, hour: Int = 0 }
pub data Happening { cans: List<Int>, deed: Deed, hour: Int, is_void: Bool = false }

pub data Booking {
  goods: Goods,
  place: Int,
  from: Int,
  until: Int,
  held: Int,                          // In nanos.
  arrivals: Map<Int, Goods> = Map(),  // The deliveries that name it and aren't void, by their ids.
  is_canceled: Bool = false,
}

pub fn Goods.nanos(self) -> Int { @size.nanos * @count }

// Some of its goods, as if they were all in one can.
fn Booking.portion(self, nanos: Int) -> Goods? {
  if @is_canceled or nanos <= 0 { return none }
  Goods { class: @goods.class, size: Measured { text: "a portion", nanos } }
}

// What's still to come.
pub fn Booking.rest(self) -> Goods? {
  @portion(@goods.nanos() - @arrivals.values().sum(each => each.nanos()))
}

pub fn Booking.receive(edit self, event: Int, goods: Goods) {
  @arrivals[event] = goods
  @held = min(@held, @rest()?.nanos() else 0)
}

pub data Day {
  now: Int = 9,
  caps: List<Cap> = [],
  recounts: List<Recount> = [],
  aparts: List<Apart> = [],
  groupings: List<Grouping> = [],
  cans: Map<Int, Goods> = Map(),
  happenings: Map<Int, Happening> = Map(),
  bookings: Map<Int, Booking> = Map(),
}

fn Subject.label(self) -> Text {
  match self {
    :class(class) => "{class}"
    :group(group) => "group {group}"
  }
}

pub fn Day.groups(self) -> List<Int> { Set.of(@groupings.map(each => each.group)).keys() }

fn Day.subjects(self) -> List<Subject> {
  classes.map(class => Subject.class(class)) + @groups().map(group => Subject.group(group))
}

// A class that has the same measure.
pub fn Day.class_like(self, subject: Subject) -> Int { @members(subject, first_hour)[0] }

// ## One hour

fn Day.members(self, subject: Subject, hour: Int) -> List<Int> {
  if subject is :class(class) { return [class] }
  groupings = @groupings
    .filter(each => subject == :group(each.group) and each.hour <= hour)
    .sorted_by(each => each.hour)
  classes.filter(class => groupings[groupings.size - 1].members.has(class))
}

pub data Placed { goods: Goods, place: Int }

pub fn Day.can_at(self, can: Int, hour: Int) -> Placed? {
  own = @happenings.values().filter(each => each.cans.has(can) and not each.is_void)
  if not own.any(each => each.deed is :deliver(_)) { return none }

  var goods = @cans[can], place: Int? = none, was_moved = false
  for past in first_hour..=hour {
    for happening in own {
      if happening.hour != past { continue }
      match happening.deed {
        :deliver(to) => if not was_moved { place = to }
        :move(to) => (place, was_moved) = (to, true)
        :remove => (place, was_moved) = (none, true)
        :open => if goods.state != :waste { goods.state = :open }
        :empty => goods.state = :empty
        :discard => goods.state = :waste
      }
    }
  }

  Placed { goods, place: try place }
}

fn Day.stock(self, hour: Int) -> List<Placed> { @cans.keys().filter_map(can => @can_at(can, hour)) }

fn Day.booked(self, hour: Int, counted: fn(Booking) -> Goods?) -> List<Placed> {
  @bookings.values()
    .filter(booking => booking.from <= hour < booking.until)
    .filter_map(booking => Placed { goods: try counted(booking), place: booking.place })
}

fn Day.total(self, stock: [Placed], place: Int, class: Int, kind: Kind, hour: Int) -> Int {
  recounts =
    @recounts.filter(each => each.class == class and each.hour <= hour).sorted_by(each => each.hour)
  recount = copy recounts.last() else Recount { class }
  stock.filter(each => each.goods.class == class and path_to(each.place).has(place)).sum(each => {
    percent = match (kind, each.goods.state) {
      (:total, :open) => recount.open
      (:total, :waste) => recount.waste
      (:total, :empty) => recount.empty
      (_, state) => if kind == :total or kind.name == state.name { 100 } else { 0 }
    }

    each.goods.nanos() * percent
  })
}

data Figure { amount: Int, text: Text }

// A group's amount is the sum of its members', which are shown after it.
fn Day.figure(
  self,
  stock: [Placed],
  place: Int,
  subject: Subject,
  kind: Kind,
  hour: Int,
) -> Figure {
  var amount = 0, parts = List<Text>()
  for class in @members(subject, hour) {
    total = @total(stock, place, class, kind, hour)
    amount += total
    if total > 0 { parts.push("{class}: {shown(class, total)}") }
  }

  text = shown(@class_like(subject), amount)
  Figure { amount, text: if subject is :group(_) { "{text} [{parts.join(", ")}]" } else { text } }
}

fn Day.cap(self, place: Int, subject: Subject, kind: Kind, hour: Int) -> Measured? {
  caps = @caps.filter(
    each => (each.place, each.on, each.kind) == (place, subject, kind) and each.hour <= hour
  )
  (try caps.sorted_by(each => each.hour).last()).most
}

fn Day.is_mixed(self, stock: [Placed], place: Int, class: Int, other: Int, hour: Int) -> Bool {
  aparts = @aparts.filter(
    each => [each.class, each.other].sorted() == [class, other] and each.hour <= hour
  )
  level = (aparts.sorted_by(each => each.hour).last() else return false).level else return false

  // What isn't inside any location of that level is judged where it stands.
  sharing = stock.filter(
    each => each.goods.state != :empty
      and (path_to(each.place).get(Int(level)) else each.place) == place
  )
  [class, other].all(wanted => sharing.any(each => each.goods.class == wanted))
}

data Fault { place: Int, rule: Text, over_by: Int = 0, detail: Text = "" }

fn Day.faults(self, stock: [Placed], hour: Int) -> List<Fault> {
  var found = List<Fault>()
  for place in places {
    for subject in @subjects() {
      for kind in Kind.all {
        most = @cap(place, subject, kind, hour) else continue
        total = @figure(stock, place, subject, kind, hour)
        over_by = total.amount - most.nanos * 100
        detail = " {most.text} {total.text}"
        if over_by > 0 {
          found.push(Fault {
            place,
            rule: "{place} {subject.label()} {kind.name}",
            over_by,
            detail,
          })
        }
      }
    }

    for class in classes {
      for other in classes.filter(each => each > class) {
        if @is_mixed(stock, place, class, other, hour) {
          found.push(Fault { place, rule: "{place} {class} {other}" })
        }
      }
    }
  }

  found
}

// ## Answers

// Each run of hours with the same fault, as its rule, its worst figures and its hours. One that
// reaches `open_end` has no end.
fn runs(from: Int, until: Int, open_end: Int, faults_at: fn(Int) -> List<Fault>) -> List<Text> {
  var lines = List<Text>(), running = Map<Text, (Int, Fault)>()
  for hour in from..=until {
    faults = if hour < until { faults_at(hour) } else { [] }
    for rule, (start, worst) in running {
      if faults.any(fault => fault.rule == rule) { continue }
      lines.push(
        "{rule}{worst.detail} {clock(start)}-{if hour == open_end { "" } else { clock(hour) }}"
      )
    }

    running.retain((rule, _) => faults.any(fault => fault.rule == rule))
    for fault in faults {
      edit run = running.get_or_insert(fault.rule, (hour, fault))
      if fault.over_by > run.1.over_by { run.1 = fault }
    }
  }

  lines.sorted()
}

pub fn Day.breaches(self, from: Int, until: Int) -> List<Text> {
  runs(from, until, @now + 1, hour => @faults(@stock(hour), hour))
}

// What a record's reply lists: the breaches since then, wherever its cans have been.
pub fn Day.breaches_after(self, happening: Happening) -> List<Text> {
  var visited = Set<Int>()
  for hour in happening.hour..=@now {
    for can in happening.cans {
      visited.extend(path_to((@can_at(can, hour) else continue).place))
    }
  }

  runs(
    happening.hour,
    @now + 1,
    @now + 1,
    hour => @faults(@stock(hour), hour).filter(fault => visited.has(fault.place)),
  )
}

// The cans that a move or a removal wasn't the last to place.
pub fn Day.out_of_order(self, happening: Happening) -> List<Int> {
  if happening.deed is not :move(_) | :remove { return [] }
  later = @happenings.values().filter(
    each => each.hour > happening.hour
      and not each.is_void
      and each.deed is :deliver(_) | :move(_) | :remove
  )
  happening.cans.filter(can => later.any(each => each.cans.has(can))).sorted()
}

pub fn Day.forecast(self) -> List<Text> {
  runs(@now, no_end, no_end, hour => {
    @faults(@stock(hour) + @booked(hour, booking => booking.rest()), hour)
  })
}

pub fn Day.peaks(self, from: Int, until: Int) -> List<Text> {
  stocks = List.filled_by(until - from, index => (from + index, @stock(from + index)))
  faults = stocks.flat_map(((hour, stock)) => @faults(stock, hour))
  var lines = List<Text>()
  for place in places {
    for subject in @subjects() {
      for kind in Kind.all {
        var peak = @figure(stocks[0].1, place, subject, kind, from), reached = from
        for (hour, stock) in stocks {
          total = @figure(stock, place, subject, kind, hour)
          if total.amount > peak.amount { (peak, reached) = (total, hour) }
        }

        most = @cap(place, subject, kind, reached)
        if peak.amount == 0 and most is none { continue }
        rule = "{place} {subject.label()} {kind.name}"
        is_over = faults.any(fault => fault.rule == rule)
        lines.push("{rule} {peak.text} {clock(reached)} {most?.text else "null"} {is_over}")
      }
    }
  }

  lines
}

pub fn Day.room_for_can(self, can: Int, from: Int, until: Int) -> List<Int>? {
  var others = copy self
  others.cans.retain((id, _) => id != can)
  others.room_for((try @can_at(can, @now)).goods, from, until)
}

pub fn Day.room_for(self, goods: Goods, from: Int, until: Int) -> List<Int> {
  var left = copy storage[..]
  for hour in from..until {
    expected = @stock(hour) + @booked(hour, booking => booking.portion(booking.held))
    left.retain(place => {
      not @faults(expected + [Placed { goods, place }], hour)
        .any(fault => path_to(place).has(fault.place))
    })
  }

  left
}

pub fn Day.plans(self) -> List<Text> {
  @bookings.filter_map((id, booking) => {
    if booking.until <= @now { return none }
    rest = try booking.rest()
    hours =
      "{clock(booking.from)}-{if booking.until == no_end { "" } else { clock(booking.until) }}"
    amounts = [rest.nanos(), booking.held].map(nanos => shown(rest.class, nanos * 100))
    "{id} {booking.goods.count} {amounts.join(" ")} {hours}"
  })
}

// A booking gets new hours if it could be canceled, and the rest booked for them. Returns the
// reply's status.
pub fn Day.rebook(edit self, id: Int, from: Int, until: Int) -> Int {
  rest = @bookings[id].rest() else return 404
  var others = copy self
  others.bookings[id].is_canceled = true
  if not others.room_for(rest, from, until).has(@bookings[id].place) { return 409 }

  @bookings[id] = Booking { ..@bookings[id], from, until, held: rest.nanos() }
  200
}

// The cans that a record counts for.
pub fn Day.cans_counted(self, event: Int) -> List<Int> {
  if @happenings[event].is_void { return [] }
  deliveries = @happenings.values().filter(each => each.deed is :deliver(_) and not each.is_void)
  @happenings[event].cans.filter(can => deliveries.any(each => each.cans.has(can)))
}

pub fn Day.booking_of(self, event: Int) -> Int? {
  copy @bookings.keys().first_where(each => @bookings[each].arrivals.has(event))
}

// A delivery's booking gets it back, and holds all of the rest if a new booking for that would be
// accepted.
pub fn Day.void(edit self, event: Int) {
  @happenings[event].is_void = true

  id = @booking_of(event) else return
  _ = @bookings[id].arrivals.swap_remove(event)

  var others = copy self
  booking = others.bookings.swap_remove(id) else return
  if booking.rest() is some(rest)
      and booking.until > @now
      and others.room_for(rest, max(booking.from, @now), booking.until).has(booking.place) {
    @bookings[id].held = rest.nanos()
  }
}
