// Plays a random day on the server and on the model, and expects the same answers from both.
import json
import random { Rng }
import server/scenarios { Reply, TestClient }
import ./model {
  Apart, Booking, Cap, Day, Deed, Goods, Grouping, Happening, Kind, Level, Measured, Recount,
  Subject, clock,
}
import ./scenes { day, deliver, keep_apart, officer, parts_in, plan, table_of, void }

type Play {
  rng: Rng,
  staff: TestClient,
  day: Day = Day {},
  plans: List<(Int, Int)> = [],  // The id and class of each that was ever made.
}

pub table Work   | rule_changes: Int {
  without_groups | 6
  with_groups    | 3
  mostly_plans   | 1
}

// Rules can only start later, so each round enters some, lets time pass, and then keeps staff busy.
pub fn play(seed: u64, staff: TestClient, work: Work = :without_groups) {
  expect scenes.new_location(scenes.building, "floor", "Upstairs") == model.upstairs
  expect scenes.new_location(model.upstairs, "room", "Attic") == model.attic

  var game = Play { rng: random.new(seed), staff }
  if work == :mostly_plans { game.make_room_scarce() }
  for _ in 0..3 {
    for _ in 0..work.rule_changes { game.change_a_rule() }
    if work == :with_groups { game.change_groups() }
    scenes.skip(2h)
    game.day.now += 2
    for _ in 0..23 {
      if work == :mostly_plans { game.act_on_plans() } else { game.act() }
    }

    game.compare_reports()
  }
}

fn Play.act(edit self) {
  match @rng.below(18) {
    0..=2 => @deliver(if not @plans.is_empty() and @one_in(3) { @one_of(@plans) } else { none })
    3..=7 => @handle()
    8 => if not @day.happenings.is_empty() { @void(@one_of(@day.happenings.keys())) }
    9 => @cancel()
    10 | 11 => @ask_about_a_move()
    12 | 13 => @change_dates()
    else => @plan(@one_of(model.classes))
  }
}

// A few plans for solvent get many deliveries, of which many are soon voided.
fn Play.act_on_plans(edit self) {
  if @plans.is_empty() { return @plan(scenes.solvent) }
  plan = @one_of(copy @plans.last_items(3))
  arrivals = @day.bookings[plan.0].arrivals.keys()
  match @rng.below(15) {
    0..=2 => @plan(scenes.solvent)
    3 => @cancel()
    4 => @handle()
    5..=8 if not arrivals.is_empty() => @void(@one_of(arrivals))
    9..=11 => @change_dates()
    else => @deliver(plan)
  }

  @compare_plans()
}

// ## Drawing

fn Play.one_of<T: Copy + Owned>(edit self, choices: [T]) -> T { choices[@rng.below(choices.size)] }

fn Play.one_in(edit self, times: Int) -> Bool { @rng.below(times) == 0 }

fn Play.some_goods(edit self, class: Int) -> Goods {
  size = @one_of(model.sizes_of(class))
  Goods { class, size, count: 1 + @rng.below(2) }
}

// They have the measure of `like`, are in any order, and may be repeated.
fn Play.some_members(edit self, like: Int) -> List<Int> {
  alike = model.classes.filter(class => (class == scenes.aerosol) == (like == scenes.aerosol))
  List.filled_by(2 + @rng.below(2), _ => @one_of(alike))
}

fn Play.future_hour(edit self) -> Int { @day.now + @one_of([1, 1, 2, 2, 3, 5]) }

fn Play.past_hour(edit self) -> Int { @day.now - @rng.below(5) }

fn Play.some_stay(edit self) -> (Int, Int) {
  from = @day.now + @rng.below(4)
  (from, if @one_in(3) { model.no_end } else { from + 1 + @rng.below(3) })
}

fn time_of(hour: Int) -> Text { day(0, clock(hour)) }

// ## The officer

fn Play.change_a_rule(edit self) {
  hour = @future_hour()
  class = @one_of(model.classes)
  match @rng.below(4) {
    0 => @recount(class, hour)
    1 => @keep_apart(class, hour)
    else => @limit(:class(class), hour)
  }
}

fn post_rule(path: Str, subject: Subject, hour: Int, take body: json.Writer) {
  named = match subject {
    :class(class) => body.put("class_id", class)
    :group(group) => body.put("group_id", group)
  }

  expect officer().post(path, named.put("from", time_of(hour)).finish()).status() == 201
}

// A new group has a past already. Any group may then get other members, and limits.
fn Play.change_groups(edit self) {
  members = @some_members(@one_of([scenes.solvent, scenes.solvent, scenes.solvent, scenes.aerosol]))
  added = scenes.post_group("From {@day.now}", members).int_at("id")
  @day.groupings.push(Grouping { group: added, members })
  for _ in 0..6 {
    (group, hour) = (@one_of(@day.groups()), @future_hour())
    if @one_in(2) { @regroup(group, hour) } else { @limit(:group(group), hour) }
  }
}

fn Play.regroup(edit self, group: Int, hour: Int) {
  members = @some_members(@day.class_like(:group(group)))
  post_rule("/group-members", :group(group), hour, json.object().put("class_ids", members))
  @day.groupings.push(Grouping { group, members, hour })
}

fn Play.recount(edit self, class: Int, hour: Int) {
  open = @one_of([0, 50, 200])
  waste = @one_of([0, 100, 133])
  empty = @one_of([0, 1, 100])
  expect scenes.post_counting(officer(), class, open, waste, empty, time_of(hour)).status() == 201
  @day.recounts.push(Recount { class, open, waste, empty, hour })
}

fn Play.keep_apart(edit self, class: Int, hour: Int) {
  other = @one_of(model.classes.filter(each => each != class))
  level = @one_of<Level?>([none, :cabinet, :cabinet, :room, :room, :floor, :building])
  post_rule(
    "/separations",
    :class(class),
    hour,
    json.object().put("other_class_id", other).put("level", level?.name),
  )
  @day.aparts.push(Apart { class, other, level, hour })
}

fn Play.limit(edit self, on: Subject, hour: Int) {
  var cap = Cap { place: @one_of(model.places), on, kind: :total, most: none, hour }

  // It's often a change to an earlier limit, or differs from one only in its scope.
  if not @day.caps.is_empty() and @one_in(2) {
    cap = Cap { ..@one_of(@day.caps), most: none, hour }
  }

  if @one_in(2) { cap.kind = @one_of(Kind.all) }

  class = @day.class_like(cap.on)
  nothing = Measured { text: if class == scenes.aerosol { "0kg" } else { "0l" }, nanos: 0 }
  if not @one_in(6) { cap.most = @one_of(model.sizes_of(class) + [nothing]) }
  @set_cap(cap)
}

fn Play.make_room_scarce(edit self) {
  most = Measured { text: "5l", nanos: 5_000_000_000 }
  for place in [scenes.store, scenes.spray_room, model.upstairs] {
    @set_cap(Cap { place, on: :class(scenes.solvent), kind: :total, most, hour: @day.now + 1 })
  }
}

fn Play.set_cap(edit self, cap: Cap) {
  body = json.object()
    .put("location_id", cap.place)
    .put("scope", cap.kind.name)
    .put("max", cap.most?.text)
  post_rule("/limits", cap.on, cap.hour, body)
  @day.caps.push(cap)
}

fn Play.void(edit self, id: Int) {
  reply = void(officer(), id)
  expect reply.status() == if @day.happenings[id].is_void { 409 } else { 200 }
  if @day.happenings[id].is_void { return }

  before = copy @day
  @day.void(id)

  // No other record stops counting, for any of its cans, unless the reply names it.
  undone = before.happenings.keys()
    .filter(other => other != id and @day.cans_counted(other) != before.cans_counted(other))
  expect reply.json_at("undone") == json.encode(undone.sorted())

  listed = json.parse(@staff.get("/plans").body).at("items").items().filter_map(item => {
    if item.at("id").int() == before.booking_of(id) { item.json() } else { none }
  })

  expect reply.json_at("plan") == (listed.first() else "null")
}

// ## Staff

fn Play.deliver(edit self, plan: (Int, Int)?) {
  class = plan?.1 else @one_of(model.classes)
  goods = @some_goods(class)
  place = @one_of(model.places)
  hour = @past_hour()
  body = scenes.delivery(goods.count, goods.size.text, class, place)
  reply = @staff.post("/deliveries", body.put("at", time_of(hour)).put("plan_id", plan?.0).finish())
  if plan is some((id, _)) { @day.bookings[id].receive(reply.int_at("event_id"), goods) }
  cans = json.decode<List<Int>>(reply.json_at("container_ids"))
  expect cans.size == goods.count
  for can in cans { @day.cans[can] = Goods { ..copy goods, count: 1 } }
  @note(Happening { cans, deed: :deliver(place), hour }, reply)
}

fn Play.handle(edit self) {
  if @day.cans.is_empty() { return }
  picked = [@one_of(@day.cans.keys()), @one_of(@day.cans.keys())]
  cans = Set.of(picked).keys()
  scanned = picked + List.filled_by(@rng.below(3), _ => @one_of(picked))
  place = @one_of(model.places)
  hour = @past_hour()
  (deed, path) = @one_of<(Deed, Text)>([
    (:move(place), "/moves"),
    (:move(place), "/moves"),
    (:remove, "/removals"),
    (:open, "/openings"),
    (:empty, "/empties"),
    (:discard, "/waste"),
  ])

  reply = if deed is :move(_) {
    scenes.move_to(@staff, scanned, place, time_of(hour))
  } else {
    scenes.post_event(@staff, path, scanned, time_of(hour))
  }

  never_came = @day.happenings.values()
    .filter(each => each.is_void and each.deed is :deliver(_))
    .flat_map(each => each.cans)
  came_later = @day.happenings.values()
    .filter(each => each.hour > hour and each.deed is :deliver(_))
    .flat_map(each => each.cans)
  unknown = cans.filter(can => never_came.has(can)).map(can => "{can}")
  if not unknown.is_empty() {
    expect reply.status() == 400 and reply.text_at("error").ends_with(": {unknown.join(", ")}")
  } else if deed is not :move(_) and cans.any(can => came_later.has(can)) {
    expect reply.status() == 400 and reply.text_at("field") == "at"
  } else {
    @note(Happening { cans, deed, hour }, reply)
  }
}

fn Play.note(edit self, happening: Happening, reply: Reply) {
  expect reply.status() == 201
  expect reply.json_at("container_ids") == json.encode(happening.cans)
  @day.happenings[reply.int_at("event_id")] = happening
  expect breaches_in(reply, "breaches") == @day.breaches_after(happening)

  warned = json.decode<List<Int>>(reply.json_at("out_of_order"))
  expect warned == @day.out_of_order(happening)

  // Any can that it doesn't warn of is now just where it was put.
  for can in happening.cans.filter(each => not warned.has(each)) {
    place = @day.can_at(can, @day.now)?.place
    if happening.deed is :move(to) { expect place == to }
    if happening.deed is :remove { expect place is none }
  }
}

fn Play.plan(edit self, class: Int) {
  goods = @some_goods(class)
  (from, until) = @some_stay()
  room = @day.room_for(goods, from, until)
  asked = "class_id={class}&size={goods.size.text}&count={goods.count}"
  expect suggested_by(@staff.get("/suggestions?{asked}&{@stay_query(from, until)}")) == room

  place = @one_of(model.storage)
  var body = scenes.delivery(goods.count, goods.size.text, class, place)
  for (name, at) in @stay_fields(from, until) { body = body.put(name, at) }
  reply = @staff.post("/plans", body.finish())
  expect reply.status() == if room.has(place) { 201 } else { 409 }
  if not room.has(place) { return }
  @day.bookings[reply.int_at("id")] = Booking { goods, place, from, until, held: goods.nanos() }
  @plans.push((reply.int_at("id"), class))
}

fn Play.cancel(edit self) {
  if @plans.is_empty() { return }
  (id, _) = @one_of(@plans)
  was_waiting = @day.bookings[id].rest() is not none
  if was_waiting { @day.bookings[id].is_canceled = true }
  expect @staff.delete("/plans/{id}").status() == if was_waiting { 204 } else { 404 }
}

fn Play.change_dates(edit self) {
  if @plans.is_empty() { return }
  (id, _) = @one_of(@plans)
  (from, until) = @some_stay()
  reply = @staff.post("/plans/{id}/dates", json.encode(Map.of_pairs(@stay_fields(from, until))))
  expect reply.status() == @day.rebook(id, from, until)
  @compare_plans()
}

fn Play.ask_about_a_move(edit self) {
  if @day.cans.is_empty() { return }
  can = @one_of(@day.cans.keys())
  (from, until) = @some_stay()
  reply = @staff.get("/containers/{can}/suggestions?{@stay_query(from, until)}")
  match @day.room_for_can(can, from, until) {
    some(room) => expect suggested_by(reply) == room
    none => expect reply.status() == 404
  }
}

// A request leaves out a start that's now, and an end that never comes.
fn Play.stay_fields(self, from: Int, until: Int) -> List<(Text, Text)> {
  var fields = List<(Text, Text)>()
  if from != @day.now { fields.push(("from", time_of(from))) }
  if until != model.no_end { fields.push(("until", time_of(until))) }
  fields
}

fn Play.stay_query(self, from: Int, until: Int) -> Text {
  @stay_fields(from, until).map(((name, at)) => "{name}={at}").join("&")
}

// ## Replies, in the model's words

fn Play.compare_reports(edit self) {
  end = @day.now + 1
  expect breaches_in(@staff.get("/breaches"), "items") == @day.breaches(model.first_hour, end)
  for hour in model.first_hour..end {
    expect totals_in(@staff.get("/totals?at={time_of(hour)}")) == @day.peaks(hour, hour + 1)
  }

  from = @past_hour() - 1
  until = from + 1 + @rng.below(end - from)
  window = "from={time_of(from)}&until={time_of(until)}"
  (peaks, breaches) = (@staff.get("/peaks?{window}"), @staff.get("/breaches?{window}"))
  expect breaches_in(breaches, "items") == @day.breaches(from, until)
  expect totals_in(peaks) == @day.peaks(from, until)
  expect_same_limits_broken(peaks, breaches)
  expect_same_limits_broken(@staff.get("/peaks"), @staff.get("/breaches"))

  expect breaches_in(@staff.get("/forecast"), "items") == @day.forecast()
  @compare_plans()

  expect table_of(@staff.get("/events"), "items", "id container_ids").sorted()
    == @day.happenings.map((id, each) => "{id} {json.encode(each.cans.sorted())}").sorted()

  expect table_of(@staff.get("/containers"), "items", "id location_id condition")
    == @day.cans.keys().filter_map(can => {
      placed = try @day.can_at(can, @day.now)
      "{can} {placed.place} {placed.goods.state.name}"
    })
}

fn Play.compare_plans(self) {
  listed = json.parse(@staff.get("/plans").body).at("items").items().map(item => {
    hours = "{clock_in(item.at("from"))}-{clock_in(item.at("until"))}"
    amounts = "{item.at("outstanding").text()} {item.at("held").text()}"
    "{item.at("id").int()} {item.at("count").int()} {amounts} {hours}"
  })

  expect listed == @day.plans()
}

fn suggested_by(reply: Reply) -> List<Int> {
  List.filled_by(reply.int_at("suggested.size"), index => reply.int_at("suggested.{index}.id"))
}

// A scene takes under a minute in all, so this gives "now" as a whole hour.
fn clock_in(moment: json.Node) -> Text { moment.opt_text().map(text => copy text[11..16]) else "" }

fn max_in(item: json.Node) -> Text { (item.at("max").opt_text() else "null").replace(" ", "") }

fn subject_in(item: json.Node) -> Text {
  group = item.at("group_id").opt_int() else return "{item.at("class_id").int()}"
  expect item.at("class_id").opt_int() is none
  "group {group}"
}

// `figures` is a total, or a breach's rule.
fn sum_in(item: json.Node, figures: json.Node) -> Text {
  "{item.at("location_id").int()} {subject_in(figures)} {figures.at("scope").text()}"
}

fn totals_in(reply: Reply) -> List<Text> {
  json.parse(reply.body).at("items").items().map(item => {
    peak = "{item.at("amount").text()}{parts_in(item)} {clock_in(item.at("at"))}"
    "{sum_in(item, item)} {peak} {max_in(item)} {item.at("over_limit").bool()}"
  })
}

fn expect_same_limits_broken(peaks: Reply, breaches: Reply) {
  over = json.parse(peaks.body).at("items").items().filter(item => item.at("over_limit").bool())
  broken = json.parse(breaches.body)
    .at("items")
    .items()
    .filter(item => item.at("rule").at("kind").text() == "limit")
  expect Set.of(over.map(item => sum_in(item, item)))
    == Set.of(broken.map(item => sum_in(item, item.at("rule"))))
}

fn breaches_in(reply: Reply, list: Str) -> List<Text> {
  lines = json.parse(reply.body).at(list).items().map(item => {
    rule = item.at("rule")
    detail = if rule.at("kind").text() == "limit" {
      "{rule.at("scope").text()} {max_in(rule)} {rule.at("peak").text()}{parts_in(rule)}"
    } else {
      "{rule.at("other_class_id").int()}"
    }

    if item.at("until").opt_text() is not none {
      length = item.at("until").decode<Moment>() - item.at("from").decode<Moment>()
      expect item.at("seconds").int() == length.micros().ceil_div(1_000_000)
    }

    hours = "{clock_in(item.at("from"))}-{clock_in(item.at("until"))}"
    "{item.at("location_id").int()} {subject_in(rule)} {detail} {hours}"
  })

  lines.sorted()
}
