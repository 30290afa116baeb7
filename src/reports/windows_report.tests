import ../fixtures { contract, french_tv, ingredient, program }
import ../rights { Entry }
import ../spans

// What `windows` prints under a heading, when nothing is shared or remembered.
pub fn market_text(show: Program, market: Market, from: DayNumber) -> Text {
  listing_text(listing.find(show, market, from), show, market)
}

test "with no common day, a license's entries stay together, as they do for check" {
  british = Entry { ..contract("A", 0, 9), places: ["GB"] }
  early = [contract("B", 0, 1), contract("A", 2, 3), contract("B", 4, 5), contract("A", 2, 3)]
  show = program([ingredient([british] + early), ingredient([contract("C", 6, 9)])])
  expect market_text(show, french_tv, spans.first_day).lines() == [
    "    never",
    "      no day has every ingredient licensed",
    "      license A from Tern Films for a clip runs 1970-01-03 to 1970-01-04",
    "      license B from Tern Films for a clip runs 1970-01-01 to 1970-01-02",
    "      license B from Tern Films for a clip runs 1970-01-05 to 1970-01-06",
    "      license C from Tern Films for a clip runs 1970-01-07 to 1970-01-10",
  ]
}
