// Why what's true of a breach's pieces is still true once they're joined.
part of incidents

proof fn real_pieces_make_a_real_breach(
  breach: Breach,
  pieces: [Breach],
  building: Site,
  locations: [Location],
) {
  require is_made_of(breach, pieces)
  require every piece in pieces {
    compliance.is_real(piece, building.book, building.lots, locations)
  }

  claim compliance.is_real(breach, building.book, building.lots, locations)
}

proof fn joining_loses_nothing(
  pieces: [Breach],
  found: [Breach],
  building: Site,
  location: Location,
) {
  require every piece in pieces {
    any breach in found { is_part_of(piece, breach) }
  }

  claim every at: Moment {
    if compliance.misses_nothing(pieces, building.book, building.lots, location, at) {
      compliance.misses_nothing(found, building.book, building.lots, location, at)
    }
  }
}
