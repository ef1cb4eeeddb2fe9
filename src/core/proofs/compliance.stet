// Why a location's breaches can be found from its own lots alone.
part of compliance

spec fn look_the_same(here: [Lot], lots: [Lot], location: Location) -> Bool {
  (every sum: Sum {
    every book: Rulebook {
      every at: Moment {
        if sum.location_id == location.id {
          sum.amount(book, here, at) == sum.amount(book, lots, at) and every parts: List<Part> {
            sum.has_parts(parts, book, here, at) == sum.has_parts(parts, book, lots, at)
          }
        }
      }
    }
  })
    and every separation: Separation {
      every at: Moment {
        is_mixed(separation, here, location, at) == is_mixed(separation, lots, location, at)
      }
    }
}

proof fn real_among_all(
  found: [Breach],
  book: Rulebook,
  here: [Lot],
  lots: [Lot],
  location: Location,
) {
  require look_the_same(here, lots, location)
  require every breach in found { is_real(breach, book, here, [location]) }
  claim every breach in found { is_real(breach, book, lots, [location]) }
}
