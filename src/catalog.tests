import json
import ./rights { Market }

const valid = """
  \{
    "territories": ["GB", "FR", "DE"],
    "regions": \{"EU": ["FR", "DE"]},
    "outlets": ["tv", "web"],
    "ingredients": [
      \{"id": "song", "kind": "music", "licenses": [
        \{"id": "L-1", "party": "Tern", "territories": ["world"], "except": ["DE"],
         "outlets": ["all"], "from": "2027-01-01", "through": "forever"}
      ]}
    ],
    "programs": [
      \{"id": "show", "title": "A Show", "ingredients": ["song"], "exclusives": [
        \{"id": "X-1", "party": "Rival", "territories": ["EU"],
         "outlets": ["web"], "from": "2028-02-01", "through": "2028-02-28"}
      ]}
    ]
  }
  """

fn windows(territory: Size, outlet: Str, source: Str = valid) -> List<Text> {
  loaded = read(source)
  market = Market { territory: loaded.territories[territory], outlet }
  loaded.programs[0].windows(market).map(window => "{window}")
}

test "regions, exceptions, outlets and ends are read" {
  expect windows(0, "web") == ["2027-01-01 onward"]
  expect windows(1, "tv") == ["2027-01-01 onward"]
  expect windows(1, "web") == ["2027-01-01 to 2028-01-31", "2028-02-29 onward"]
  expect windows(2, "tv") == []
}

test "every one of a contract's exceptions is kept" {
  source = valid.replace(`["DE"]`, each(`["GB", "DE"]`, `["DE", "GB"]`))
  expect windows(0, "tv", source) == []
  expect windows(1, "tv", source) == ["2027-01-01 onward"]
  expect windows(2, "tv", source) == []
}

// Returns the message for the valid catalog with one piece of it replaced.
fn refusal(piece: Str, replacement: Str) -> Text {
  _ = read(valid.replace(piece, replacement)) catch e { return e.message }
  "accepted"
}

test "a name that isn't declared is refused" {
  expect refusal(`["EU"]`, `["UE"]`)
    == "contract X-1 for program show: there's no territory or region named UE"
  expect refusal(`["DE"]`, `["de"]`)
    == "contract L-1 for music song: there's no territory or region named de"
  expect refusal(`["web"]`, `["wbe"]`)
    == "contract X-1 for program show: there's no outlet named wbe"
  expect refusal(`["song"]`, `["snog"]`) == "program show: there's no ingredient named snog"
  expect refusal(`["FR", "DE"]`, `["FR", "ES"]`) == "region EU: there's no territory named ES"
}

test "a misspelled name is refused wherever it is in a list" {
  (before, after) = each(("", `, "FR", "GB"`), (`"FR", `, `, "GB"`), (`"FR", "GB", `, ""))
  places = `[` + before + `"GER"` + after + `]`
  expect refusal(`["DE"]`, places)
    == "contract L-1 for music song: there's no territory or region named GER"
  expect refusal(`["EU"]`, places)
    == "contract X-1 for program show: there's no territory or region named GER"
  expect refusal(`["FR", "DE"]`, places) == "region EU: there's no territory named GER"
}

test "a misspelled outlet is refused, even beside one that's right" {
  expect refusal(`["web"]`, each(`["web", "wbe"]`, `["all", "wbe"]`, `["wbe", "all"]`))
    == "contract X-1 for program show: there's no outlet named wbe"
}

test "a name can't mean two things" {
  expect refusal(`"GB"`, `"FR"`) == "the territory or region FR is listed twice"
  expect refusal(`"GB"`, `"EU"`) == "the territory or region EU is listed twice"
  expect refusal(`"GB"`, `"world"`) == "world is built in, and means every territory"
  expect refusal(`"tv"`, `"web"`) == "the outlet web is listed twice"
  expect refusal(`"tv"`, `"all"`) == "all is built in, and means every outlet"
  expect refusal(`["song"]`, `["song", "song"]`)
    == "program show: the ingredient song is listed twice"
  expect refusal(
    `{"id": "song",`,
    `{"id": "song", "kind": "music", "licenses": []}, {"id": "song",`,
  ) == "the ingredient song is listed twice"
  expect refusal(
    `{"id": "show",`,
    `{"id": "show", "title": "B", "ingredients": ["song"]}, {"id": "show",`,
  ) == "the program show is listed twice"
}

test "a name that's repeated in a region or a contract is refused" {
  expect refusal(`["EU"]`, `["FR", "FR"]`)
    == "contract X-1 for program show: the territory or region FR is listed twice"
  expect refusal(`["DE"]`, `["DE", "GB", "DE"]`)
    == "contract L-1 for music song: the exception DE is listed twice"
  expect refusal(`["web"]`, `["all", "web", "web"]`)
    == "contract X-1 for program show: the outlet web is listed twice"
  expect refusal(`["all"]`, `["all", "all"]`)
    == "contract L-1 for music song: the outlet all is listed twice"
  expect refusal(`["FR", "DE"]`, `["FR", "FR"]`) == "region EU: the territory FR is listed twice"
}

test "different names that overlap are accepted" {
  expect refusal(`["EU"]`, each(`["EU", "FR"]`, `["world", "EU"]`)) == "accepted"
  expect refusal(`["DE"]`, `["DE", "EU"]`) == "accepted"
  expect refusal(`["web"]`, `["all", "web"]`) == "accepted"

  source =
    valid.replace(`["world"], "except": ["DE"]`, `["EU", "FR"]`).replace(`["all"]`, `["all", "tv"]`)
  expect windows(each(1, 2), "tv", source) == ["2027-01-01 onward"]
}

test "a contract can't except all of a place that it grants" {
  expect refusal(`["EU"]`, `["GB", "FR"], "except": ["EU"]`)
    == "contract X-1 for program show: FR is granted, but all of it is excepted"
  expect refusal(`["EU"]`, `["EU"], "except": ["DE", "FR"]`)
    == "contract X-1 for program show: EU is granted, but all of it is excepted"
  expect refusal(`["EU"]`, `["EU"], "except": ["DE"]`) == "accepted"
}

test "an exception that removes nothing is refused, after the entry's other slips" {
  expect refusal(`["EU"]`, `["EU"], "except": ` + each(`["DE", "GB"]`, `["GB", "DE"]`))
    == "contract X-1 for program show: GB is excepted, but none of it is granted"
  expect refusal(`["EU"]`, `["EU"], "except": ["GB", "GB"]`)
    == "contract X-1 for program show: the exception GB is listed twice"
}

test "a slip that would widen a right is refused" {
  expect refusal(`"except"`, `"excpet"`)
    == `"ingredients[0].licenses[0]": line 7: excpet isn't allowed here. Did you mean except?`
  expect refusal(`"exclusives"`, `"exclusive"`)
    == `"programs[0]": line 12: exclusive isn't allowed here. Did you mean exclusives?`
  expect refusal(`, "through": "forever"`, "") == `"ingredients[0].licenses[0].through": is needed`
  expect refusal(`["song"]`, "[]") == `"programs[0].ingredients": can't be empty`
  expect refusal(`["web"]`, "[]") == `"programs[0].exclusives[0].outlets": can't be empty`
  expect refusal(`["DE"]`, `["DE"], "except": []`)
    == `"ingredients[0].licenses[0].except": appears twice`
}

test "no field that's needed has a default" {
  (piece, path) = each(
    (`"territories": ["GB", "FR", "DE"],`, "territories"),
    (`"outlets": ["tv", "web"],`, "outlets"),
    (`"id": "song", `, "ingredients[0].id"),
    (`"kind": "music", `, "ingredients[0].kind"),
    (`"id": "L-1", `, "ingredients[0].licenses[0].id"),
    (`"party": "Tern", `, "ingredients[0].licenses[0].party"),
    (`"territories": ["world"], `, "ingredients[0].licenses[0].territories"),
    (`"outlets": ["all"], `, "ingredients[0].licenses[0].outlets"),
    (`"from": "2027-01-01", `, "ingredients[0].licenses[0].from"),
    (`"id": "show", `, "programs[0].id"),
    (`"title": "A Show", `, "programs[0].title"),
    (`"ingredients": ["song"], `, "programs[0].ingredients"),
  )

  expect refusal(piece, "") == "\"{path}\": is needed"
}

test "a list that's needed isn't taken to be empty" {
  names = `{"territories": ["GB"], "outlets": ["tv"], `
  (rest, path) = each(
    (`"programs": []}`, "ingredients"),
    (`"ingredients": []}`, "programs"),
    (
      `"ingredients": [{"id": "song", "kind": "music"}], "programs": []}`,
      "ingredients[0].licenses",
    ),
  )

  expect refusal(valid, names + rest) == "\"{path}\": is needed"
}

test "a null or a repeat can't wipe out exceptions, exclusives or a region" {
  expect refusal(`["DE"]`, "null") == `"ingredients[0].licenses[0].except": is null`
  expect refusal(`"kind": "music",`, `"kind": "music", "exclusives": null,`)
    == `"ingredients[0].exclusives": is null`
  expect refusal(`"EU": ["FR", "DE"]`, `"EU": ["FR", "DE"], "EU": ["FR"]`)
    == `"regions.*, line 3": appears twice`
  expect refusal(`["FR", "DE"]`, "[]") == `"regions.*, line 3": can't be empty`
  expect refusal(`["EU"]`, "[]") == `"programs[0].exclusives[0].territories": can't be empty`
}

test "an end that's only nearly forever is refused" {
  expect refusal(
    `"forever"`,
    each(`""`, `"Forever"`, `"forever?"`, `"never"`, `"2027"`, `"10000-01-01"`),
  ) == `"ingredients[0].licenses[0].through": must be a date such as 2027-12-31, or "forever"`
}

test "a contract may run for one day, or for the whole calendar" {
  expect windows(0, "tv", valid.replace("forever", "2027-01-01")) == ["2027-01-01 to 2027-01-01"]
  expect windows(0, "tv", valid.replace("forever", "9999-12-30")) == ["2027-01-01 to 9999-12-30"]
  expect windows(0, "tv", valid.replace("forever", "9999-12-31")) == ["2027-01-01 onward"]
  expect windows(0, "tv", valid.replace("2027-01-01", "0001-01-01")) == ["0001-01-01 onward"]
}

test "a date or a name that makes no sense is refused" {
  expect refusal("2028-02-28", "2028-01-31") == `"programs[0].exclusives[0]": ends before it starts`
  expect refusal("2028-02-28", "2028-02-30")
    == `"programs[0].exclusives[0].through": must be a date such as 2027-12-31, or "forever"`
  expect refusal("2027-01-01", "0000-01-01")
    == `"ingredients[0].licenses[0].from": must be in the year 1 or later`
  expect refusal("A Show", `A\nShow`)
    == `"programs[0].title": must be one line of printable text, and not blank`
  expect refusal("L-1", " ")
    == `"ingredients[0].licenses[0].id": must be one line of printable text, and not blank`
}

test "a title may have a direction mark, but not only marks and spaces" {
  mark = each("\u{200e}", "\u{200f}", "\u{61c}")
  title = "הנמל בלילה (2){mark}"
  expect read(valid.replace("A Show", title)).programs[0].title == title
  expect refusal("A Show", each(mark, " {mark} \u{200f}\u{a0}"))
    == `"programs[0].title": must be one line of printable text, and not blank`
}

test "a title can't override the direction of its text" {
  expect refusal("A Show", "The Harbor \u{202e}at Night")
    == `"programs[0].title": must be one line of printable text, and not blank`
}

// Each kind of character that a person might put in a field.
table Writing | chars: List<Char> {
  visible     | ['A', '(', 'é', 'ה', 'ع', '港', '🎬']
  space       | [' ', '\u{a0}', '\u{200b}', '\u{200d}', '\u{3000}']
  mark        | ['\u{200e}', '\u{200f}', '\u{61c}']
  embedding   | ['\u{202a}', '\u{202b}', '\u{202c}', '\u{202d}', '\u{202e}']
  isolate     | ['\u{2066}', '\u{2067}', '\u{2068}', '\u{2069}']
  control     | ['\t', '\n', '\u{1b}', '\u{7f}', '\u{85}', '\u{2028}', '\u{2029}']
}

test "a field takes any visible text, with marks only in a title" (drawn: List<(Writing, u8)>) {
  field = each("A Show", "show", "song", "L-1", "Tern", "X-1", "Rival", "GB", "EU", "tv")
  text = drawn.map(((kind, at)) => "{kind.chars[Int(at) % kind.chars.size]}").join("")
  kinds = drawn.map(((kind, _)) => kind)
  is_fit = kinds.has(:visible)
    and kinds.all(kind => kind is :visible | :space or (kind is :mark and field == "A Show"))

  loaded = read(valid.replace("\"{field}\"", json.encode(text))) catch e {
    expect not is_fit and e.message.ends_with("must be one line of printable text, and not blank")
    return
  }

  expect is_fit
  if field == "A Show" { expect loaded.programs[0].title == text }
}

test "a damaged catalog is read or refused, with no panic" (position: u16, byte: u8?) {
  var source = copy valid.bytes
  at = Int(position) % source.size
  if byte is some(replacement) { source[at] = replacement } else { source.truncate(at) }
  _ = read(source) catch _ { return }
}

// Returns the territories and outlets that a request covers, or else why it's refused.
fn covered(territories: Names, except: List<Name>, outlets: Names) -> Text {
  loaded = read_for(valid, Scope { territories, except, outlets }) catch e { return e.message }
  "{loaded.outlets.join(", ")} in {loaded.territories.map(each => each.code).join(", ")}"
}

test "a request covers what a contract would, in the catalog's order" {
  expect covered(["world"], [], ["all"]) == "tv, web in GB, FR, DE"
  expect covered(["DE", "EU"], [], ["web", "tv"]) == "tv, web in FR, DE"
  expect covered(["world"], ["FR"], ["web"]) == "web in GB, DE"
  expect covered(["world"], ["EU"], ["web", "all"]) == "tv, web in GB"
}

test "a request is refused for a contract's slips" {
  expect covered(["UE"], [], ["tv"]) == "the request: there's no territory or region named UE"
  expect covered(["EU"], ["de"], ["tv"]) == "the request: there's no territory or region named de"
  expect covered(["EU"], [], ["all", "radio"]) == "the request: there's no outlet named radio"
  expect covered(["EU", "EU"], [], ["tv"])
    == "the request: the territory or region EU is listed twice"
  expect covered(["EU"], ["DE", "DE"], ["tv"]) == "the request: the exception DE is listed twice"
  expect covered(["EU"], [], ["tv", "tv"]) == "the request: the outlet tv is listed twice"
  expect covered(["GB", "FR"], ["EU"], ["tv"])
    == "the request: FR is granted, but all of it is excepted"
  expect covered(["GB"], ["EU"], ["web", "all"])
    == "the request: EU is excepted, but none of it is granted"
}

fn any_place() -> Name { each("GB", "FR", "DE", "EU", "world") }

test "an exception is never accepted and yet leaves the same territories covered" {
  first = any_place()
  second = any_place()
  granted: Names = if first == second { [first] } else { [first, second] }
  expect covered(granted, [any_place()], ["tv"]) != covered(granted, [], ["tv"])
}
