import ./fixtures { british_tv, contract, french_tv, ingredient, program, span }
import ./rights { Entry }

const request = Request { markets: [french_tv, british_tv], period: span(10, 39), buyer: none }

fn Request.cleared_alone(self, show: Program) -> List<Span> {
  @cleared(show, @unusable_days_by_id([show]))
}

test "a day is cleared everywhere only if it's asked for, and no market is closed" {
  french = Entry { ..contract("X", 15, 16), places: ["FR"] }
  on_web = Entry { ..contract("Y", 0, 50), outlets: ["web"] }
  renewal = Entry { ..contract("B", 20, 29), exceptions: ["GB"] }
  parts = [ingredient([contract("A", 0, 19), renewal, contract("C", 30, 50)])]
  expect request.cleared_alone(program(parts, [french, on_web]))
    == [span(10, 14), span(17, 19), span(30, 39)]
}

test "the buyer's exclusives close nothing, and open nothing" {
  own = Entry { ..contract("X", 0, 50), party: "Nordlicht" }
  near_miss = Entry { ..contract("X", 20, 21), party: "nordlicht" }
  show = program([ingredient([contract("A", 0, 29)], [own])], [own, near_miss])
  expect request.cleared_alone(show) == []
  expect Request { ..request, buyer: "Nordlicht" }.cleared_alone(show)
    == [span(10, 19), span(22, 29)]
}

fn named(id: Str, parts: [Ingredient], exclusives: [Entry] = []) -> Program {
  Program { ..program(parts, exclusives), id }
}

test "programs that share an ingredient share its unusable days, and no others" {
  theme = ingredient([contract("A", 0, 29)], [contract("X", 12, 13)])
  reel = Ingredient { ..ingredient([contract("B", 20, 50)]), id: "reel" }
  shows = [named("p", [reel, theme], [contract("Y", 25, 50)]), named("q", [theme])]
  unusable = request.unusable_days_by_id(shows)
  expect request.cleared(shows[0], unusable) == [span(20, 24)]
  expect request.cleared(shows[1], unusable) == [span(10, 11), span(14, 29)]
}

test "an ingredient with a gap is listed once, in the order of first use, with its programs" {
  held = Ingredient { ..ingredient([contract("A", 10, 39)]), id: "held" }
  short = Ingredient { ..ingredient([contract("B", 10, 38)]), id: "short" }
  french = Ingredient {
    ..ingredient([Entry { ..contract("C", 0, 50), places: ["FR"] }]),
    id: "french",
  }

  shows = [named("p", [held, short]), named("q", [french, short]), named("r", [held])]
  expect request.to_license(shows).map(use => "{use.ingredient.id}: {use.programs.join(" ")}")
    == ["short: p q", "french: q"]
}

test "gaps stop at the ends of the period, and don't depend on what's sold" {
  licenses = [
    contract("A", 0, 2),
    contract("B", 12, 19),
    contract("C", 20, 24),
    contract("D", 26, 38),
  ]
  found = request.gaps(ingredient(licenses, [contract("X", 0, 50)]), french_tv)
  expect found.map(gap => gap.days) == [span(10, 11), span(25, 25), span(39, 39)]
}

fn released(shows: [Program], buyer: Text? = none) -> List<Text> {
  Request { ..request, buyer }.to_release(shows).map(release => {
    "{release.entries[0].id} x{release.entries.size}: {release.programs.join(" ")}"
  })
}

test "exclusives are listed once each, a program's own before its ingredients'" {
  clip = ingredient([], [contract("Z", 10, 10)])
  shows = [named("p", [clip], [contract("X", 39, 39)]), named("q", [clip], [contract("X", 0, 50)])]
  expect released(shows) == ["X x1: p", "Z x1: p q", "X x1: q"]
}

test "an exclusive takes the place of its first entry, even if that one isn't in the way" {
  sold = [contract("X", 0, 9), contract("Y", 20, 20), contract("X", 30, 30)]
  expect released([program([ingredient([])], sold)]) == ["X x2: p", "Y x1: p"]
}

test "an exclusive isn't listed if it's the buyer's, or for other days or markets" {
  rival = Entry { ..contract("X", 0, 50), party: "Nordlicht" }
  on_web = Entry { ..contract("W", 0, 50), outlets: ["web"] }
  sold = [contract("X", 0, 50), rival, on_web, contract("Y", 0, 9), contract("Y", 40, 50)]
  shows = [program([ingredient([])], sold)]
  expect released(shows) == ["X x1: p", "X x1: p"]
  expect released(shows, buyer: "Nordlicht") == ["X x1: p"]
}

test "an exclusive's entries are joined, and stop at the ends of the period" {
  entries = fixtures.frozen([contract("X", 30, 50), contract("X", 15, 19), contract("X", 0, 14)])
  expect request.closed(entries, french_tv) == [span(10, 19), span(30, 39)]
}
