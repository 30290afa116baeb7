import ../fixtures { british_tv, contract, french_tv, french_web, ingredient, program }
import ../rights { Entry }

test "a license for somewhere else is named once, though it's listed twice" {
  licenses = [contract("A", 0, 9), contract("A", 20, 29)]
  show = program([ingredient(licenses.map(license => Entry { ..license, places: ["EU", "US"] }))])
  expect not_cleared(show, british_tv, 5)
    == "not cleared\n  license A from Tern Films for a clip is only for EU, US\n"
}

test "a contract isn't called only for one outlet when another of its entries grants the other" {
  on_tv = Entry { ..contract("A", 0, 30), outlets: ["tv"] }
  on_web = Entry { ..contract("A", 0, 9), outlets: ["web"] }
  expect not_cleared(program([ingredient([on_tv, on_web])]), french_web, 20)
    == "not cleared\n  license A from Tern Films for a clip runs 1970-01-01 to 1970-01-10\n"
}

table Reach  | places: List<Text> | exceptions: List<Text> {
  everywhere | ["world"]          | []
  europe     | ["EU"]             | []
  britain    | ["GB"]             | []
  overseas   | ["US", "JP"]       | []
  not_europe | ["world"]          | ["EU"]
}

table Means | outlets: List<Text> {
  tv        | ["tv"]
  web       | ["web"]
  other     | ["radio", "disc"]
}

data Drawn { is_second_contract: Bool, reach: Reach, means: Means, last: u8 }

fn Drawn.entry(self) -> Entry {
  Entry {
    ..contract(if @is_second_contract { "B" } else { "A" }, 0, Int(@last)),
    places: @reach.places,
    exceptions: @reach.exceptions,
    outlets: @means.outlets,
  }
}

// Reads a reason as a person would: as a statement about the whole contract.
fn is_true_of(entries: [Entry], reason: Str, market: Market) -> Bool {
  here = entries.filter(entry => {
    market.territory.is_in(entry.places) and not market.territory.is_in(entry.exceptions)
  })

  if reason.strip_prefix("runs ") is some(term) {
    return here.any(entry => entry.outlets.has(market.outlet) and "{entry.term}" == term)
  }

  if reason.strip_prefix("excepts ") is some(place) {
    return here.is_empty() and entries.any(entry => entry.exceptions.has(place))
  }

  listed = reason.strip_prefix("is only for ") else return false
  names = listed.trim_suffix(" here").split_text(", ").map(name => "{name}")
  meant = if listed.ends_with(" here") { here } else { entries }
  is_exactly = Set.of(names) == Set.of(meant.flat_map(entry => entry.places))
    or Set.of(names) == Set.of(meant.flat_map(entry => entry.outlets))
  is_exactly and not names.has(market.outlet) and not market.territory.is_in(names)
}

test "every reason is true of all of its contract's entries" (first: Drawn, others: List<Drawn>) {
  market = each(french_tv, french_web, british_tv)
  entries = [first.entry()] + others.map(drawn => drawn.entry())
  lines = not_cleared(program([ingredient(entries)]), market, 256).lines()
  for id, own in entries.group_by(entry => entry.id) {
    given = lines.filter_map(line => {
      line.strip_prefix("  license {id} from Tern Films for a clip ")
    })

    expect not given.is_empty()
    for reason in given { expect is_true_of(own, reason, market) }
  }
}
