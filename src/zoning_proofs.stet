// The terms that zones are proved with.
part of zoning

spec fn is_zoned(at: Int, zones: [Zone]) -> Bool {
  any zone in zones { zone.has(at) }
}

// Every territory is in a zone, and nothing else is.
pub spec fn covers(zones: [Zone], territories: [Territory]) -> Bool {
  every at: Int { is_zoned(at, zones) == (0 <= at < territories.size) }
}

pub spec fn are_together(a: Int, b: Int, zones: [Zone]) -> Bool {
  any zone in zones { zone.has(a) and zone.has(b) }
}

// Both have the same territories, and those that `coarse` keeps apart are still apart in `fine`.
spec fn refines(fine: [Zone], coarse: [Zone]) -> Bool {
  (every at: Int { is_zoned(at, fine) == is_zoned(at, coarse) }) and every a: Int {
    every b: Int {
      if are_together(a, b, fine) { are_together(a, b, coarse) }
    }
  }
}

// The entries are in force on the same days throughout each zone.
spec fn respects(zones: [Zone], entries: [Frozen<Entry>], territories: [Territory]) -> Bool {
  covers(zones, territories) and every a, here in territories {
    every b, there in territories {
      if are_together(a, b, zones) { are_alike(entries, here, there) }
    }
  }
}

spec fn suits(zones: [Zone], ingredient: Ingredient, territories: [Territory]) -> Bool {
  respects(zones, ingredient.licenses, territories)
    and respects(zones, ingredient.exclusives, territories)
}

pub spec fn has_same_days(program: Program, here: Territory, there: Territory) -> Bool {
  every outlet: Text {
    every day: DayNumber {
      is_cleared(program, Market { territory: here, outlet }, day)
        == is_cleared(program, Market { territory: there, outlet }, day)
    }
  }
}
