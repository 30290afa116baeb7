import random
import ./causes
import ./contracts
import ./fixtures { contract, four_territories, ingredient, nearly_alike, only_in, program, span }
import ./planning { Request }
import ./reasons
import ./reports/windows_report { market_text }
import ./rights { Entry }
import ./spans { Span }

fn zones(show: Program) -> List<Zone> { Atlas(four_territories, [show]).zones(show) }

test "territories share a zone until a license or an exclusive tells them apart" {
  worldwide = contract("A", 0, 9)
  european = only_in("EU", contract("B", 0, 9))
  expect zones(program([ingredient([worldwide])])) == [[0, 1, 2, 3]]
  expect zones(
    each(
      program([ingredient([worldwide, european])]),
      program([ingredient([worldwide], [european])]),
      program([ingredient([worldwide])], [european]),
      program([ingredient([Entry { ..worldwide, exceptions: ["EU"] }])]),
    )
  ) == [[0, 3], [1, 2]]
}

test "entries that differ only in their territories don't tell those apart" {
  rows = ["GB", "FR", "US"].map(code => only_in(code, contract("A", 0, 9)))
  expect zones(program([ingredient(rows + [only_in("DE", contract("A", 0, 8))])]))
    == [[0, 1, 3], [2]]
}

test "what's remembered of a long ingredient carries nothing else over to the next program" {
  theme = ingredient(List.filled(40, only_in("EU", contract("A", 0, 9))))
  other = Ingredient {
    ..ingredient(List.filled(40, only_in("US", contract("B", 0, 9)))),
    id: "other",
  }

  shows = [
    program([other, theme], [only_in("FR", contract("X", 0, 9))]),
    Program { ..program([theme]), id: "q" },
    Program { ..program([other]), id: "r" },
  ]
  atlas = Atlas(four_territories, shows)
  expect atlas.zones(shows[0]) == [[0], [1], [2], [3]]
  expect atlas.zones(shows[1]) == [[0, 3], [1, 2]]
  expect atlas.zones(shows[2]) == [[0, 1, 2], [3]]
}

// All that `windows` and `compare` could print for the territory.
fn answers(show: Program, territory: Territory) -> List<Text> {
  market = Market { territory, outlet: "tv" }
  [spans.first_day, 3, 6, 9].flat_map(from => {
    days = span(from, 10)
    causes.overlooked(show, market, days).map(found => reasons.overlooked_line(found))
      + reasons.obstacle_lines(causes.obstacles(show, market, days), market)
      + [market_text(show, market, from)]
  })
}

test "a zone's first territory has just the answers that each of the others would" (seed: u32) {
  var rng = random.new(seed)
  for _ in 0..20 {
    parts = List.filled_by(1 + rng.below(2), at => {
      licenses = nearly_alike(1 + rng.below(3), edit rng)
      Ingredient { ..ingredient(licenses, nearly_alike(rng.below(4) / 3, edit rng)), id: "{at}" }
    })

    show = program(parts, nearly_alike(rng.below(4) / 3, edit rng))
    atlas = Atlas(four_territories, [show])
    for zone in atlas.zones(show) {
      for at in zone[1..] {
        expect answers(show, four_territories[at]) == answers(show, four_territories[zone[0]])
      }
    }
  }
}

// All that `plan` could print for the territory, if these were the licenses or an exclusive.
fn needs(clip: Ingredient, territory: Territory, period: Span) -> (List<Span>, List<List<Text>>) {
  market = Market { territory, outlet: "tv" }
  request = Request { markets: [market], period, buyer: none }
  gaps = request.gaps(clip, market)
  days = gaps.map(gap => gap.days) + request.closed(clip.licenses, market)
  (days, reasons.gap_lines(clip, contracts.by_name(clip), gaps, market))
}

test "a zone's first territory has just the needs that each of the others would" (seed: u32) {
  var rng = random.new(seed)
  for _ in 0..20 {
    clip = ingredient(nearly_alike(1 + rng.below(3), edit rng))
    period = span(rng.below(6), 6 + rng.below(6))
    for zone in zones_by_name(clip.licenses, four_territories) {
      expected = needs(clip, four_territories[zone[0]], period)
      for at in zone[1..] { expect needs(clip, four_territories[at], period) == expected }
    }
  }
}
