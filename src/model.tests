// A slow, plain version of one day's solvent in the workshop, in whole liters and hours. It uses
// nothing of the server's. The day's events are all before 16:00, and its plans after 17:00.
import ./scenes { building, ground, red_cabinet, spray_room, store, yellow_cabinet }

pub type Place = Int where building <= it <= spray_room
pub type Storage = Int where store <= it <= spray_room
pub type Hour = Int where 10 <= it <= 21
pub type PastHour = Int where 10 <= it <= 15
pub type FutureHour = Int where 18 <= it <= 21
pub type Liters = Int where 1 <= it <= 9
pub type Doubling = Int where 0 <= it <= 2

// Can 1 holds a liter, can 2 two and can 3 three. They all come to the store at 10:00.
pub type Can = Int where 1 <= it <= 3

pub type Kind = total | open | waste
pub type Deed = move(Place) | remove | open | empty | discard

pub data Cap { place: Place, kind: Kind, liters: Liters, hour: Hour }
pub data Recount { open_times: Doubling, waste_times: Doubling, hour: Hour }
pub data Happening { can: Can, deed: Deed, hour: PastHour }
pub data Booking { place: Storage, liters: Liters, hour: FutureHour }  // It stays for two hours.

pub data Day {
  caps: List<Cap>,
  recount: Recount,
  happenings: List<Happening>,
  bookings: List<Booking>,
} where caps.size <= 12, happenings.size <= 12, bookings.size <= 6

fn is_within(place: Int, outer: Int) -> Bool {
  if outer == store and (place == yellow_cabinet or place == red_cabinet) { return true }
  place == outer or outer == building or (outer == ground and place != building)
}

fn Day.can_adds(self, can: Int, outer: Int, kind: Kind, hour: Int) -> Int {
  var place: Int? = store, state: Str = "sealed"
  for past in 10..=hour {
    for happening in @happenings.filter(each => each.can == can and each.hour == past) {
      match happening.deed {
        :move(to) => place = to
        :remove => place = none
        :open => if state != "waste" { state = "open" }
        :empty => state = "empty"
        :discard => state = "waste"
      }
    }
  }

  if not (place is some(here) and is_within(here, outer)) or state == "empty" { return 0 }
  if kind != :total {
    return if state == kind.name { can } else { 0 }
  }

  if state == "sealed" or hour < @recount.hour { return can }
  can * if state == "open" { @recount.open_times } else { @recount.waste_times }
}

pub fn Day.is_over(self, place: Int, kind: Kind, hour: Int) -> Bool {
  caps = @caps.filter(each => each.place == place and each.kind == kind and each.hour <= hour)
  cap = caps.sorted_by(each => each.hour).last() else return false
  planned = @bookings.filter(booking => {
    kind == :total and is_within(booking.place, place) and booking.hour <= hour < booking.hour + 2
  })

  stored = [1, 2, 3].sum(can => @can_adds(can, place, kind, hour))
  stored + planned.sum(booking => booking.liters) > cap.liters
}

pub fn Day.has_room_for(self, booking: Booking) -> Bool {
  booked = Day { ..copy self, bookings: @bookings + [booking] }
  @caps.filter(cap => is_within(booking.place, cap.place)).all(cap => {
    [booking.hour, booking.hour + 1].all(hour => not booked.is_over(cap.place, cap.kind, hour))
  })
}

// Each run of hours over a limit before 16:00, as its place, kind, first hour and length.
pub fn Day.breaches(self) -> List<(Int, Kind, Int, Int)> {
  var found = List<(Int, Kind, Int, Int)>()
  for place in building..=spray_room {
    for kind in Kind.all {
      var length = 0
      for hour in 10..=16 {
        if hour < 16 and @is_over(place, kind, hour) {
          length += 1
        } else if length > 0 {
          found.push((place, kind, hour - length, length))
          length = 0
        }
      }
    }
  }

  found
}
