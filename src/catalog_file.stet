// A catalog as it's written in JSON. The types check each value alone, and catalog.stet checks the
// names that refer to one another.
import json { Json }
import time { Date }
import ./spans

pub type Name = Text where is_name(it), "must be one line of printable text, and not blank"
pub type Title = Text where is_title(it), "must be one line of printable text, and not blank"
pub type Names = List<Name> where it.size > 0, "can't be empty"

fn is_name(text: Str) -> Bool {
  not text.is_blank() and not text.chars.any(char => Int(char) < 32 or char.is_unsafe_to_print())
}

// Hebrew and Arabic titles may need the three direction marks. Unlike the other direction controls,
// each acts only as an unseen letter would.
fn is_title(text: Str) -> Bool {
  is_name(text.replace("\u{200e}", "").replace("\u{200f}", "").replace("\u{61c}", ""))
}

pub data CatalogFile {
  territories: Names,
  regions: Map<Name, Names> = Map(),
  outlets: Names,
  ingredients: List<IngredientEntry>,
  programs: List<ProgramEntry>,
}

pub type Kind = footage | music | performance

pub data IngredientEntry {
  id: Name,
  kind: Kind,
  licenses: List<ContractEntry>,
  exclusives: List<ContractEntry> = [],
}

pub data ProgramEntry {
  id: Name,
  title: Title,
  ingredients: Names,
  exclusives: List<ContractEntry> = [],
}

// `through` has no default, so that a forgotten end can't become a license forever.
pub data ContractEntry {
  id: Name,
  party: Name,
  territories: Names,
  except: List<Name> = [],
  outlets: Names,
  from: Start,
  through: End,
} where from <= through.date, "ends before it starts"

// Python's dates have no year 0.
pub type Start = Date where it.year > 0, "must be in the year 1 or later"

pub data End { date: Date }

End is Shown {
  fn text(self) -> Text { "{@date}" }
}

pub End is FromText {
  misfit = "must be a date such as 2027-12-31, or \"forever\""

  fn read(text: Str) -> End? {
    // Nothing but the word itself, or the last date there is, makes a contract run forever.
    claim if text == "forever" {
      result is some(end) and end.date == Date.from_day_number(spans.last_day)
    } else {
      result?.date == Date.parse(text)
    }

    if text == "forever" { return End { date: Date.from_day_number(spans.last_day) } }
    End { date: try Date.parse(text) }
  }
}

CatalogFile is Json

pub fn decode(source: [u8]) -> CatalogFile { json.decode_strict<CatalogFile>(source) }
