// Says which entries are of the same contract, and what a report calls it.
//
// Entries are of one contract when they have the same key. But a reason is read as being about
// everything that's printed under its name, so the reasons group licenses by name. The two ways
// differ only if an id or a party contains " from ".
import ./rights { Entry, Ingredient }
import ./wording

// Each party numbers its own contracts, so an id alone isn't enough.
pub data ContractKey { id: Str, party: Str }

pub fn key_of(entry: Frozen<Entry>) -> ContractKey {
  ContractKey { id: entry.id, party: entry.party }
}

pub fn keys_of(entries: [Frozen<Entry>]) -> Set<ContractKey> {
  claim every key: ContractKey {
    result.has(key) == any entry in entries { entry.id == key.id and entry.party == key.party }
  }

  Set.of(entries.map(entry => key_of(entry)))
}

pub fn license_name(license: Frozen<Entry>) -> Text {
  claim result.bytes == wording.license_name(license)

  "license {license.id} from {license.party} for {license.subject}"
}

pub fn exclusive_name(sold: Frozen<Entry>) -> Text {
  "exclusive {sold.id} sold to {sold.party} for {sold.subject}"
}

// Gathers the entries of each license under its name, in the order in which the names first appear.
pub fn by_name(ingredient: Ingredient) -> Map<Text, List<Frozen<Entry>>> {
  claim every name, entries in result { wording.is_license(name, entries, ingredient) }
  claim every license in ingredient.licenses { result.has(license_name(license)) }

  ingredient.licenses.group_by(license => license_name(license))
}

// Puts the entries that share a name together, in the place of the first.
pub fn in_name_order(entries: [Frozen<Entry>]) -> List<Frozen<Entry>> {
  claim every entry: Frozen<Entry> { result.has(entry) == entries.has(entry) }

  licenses = entries.group_by(entry => license_name(entry))
  prove every entry in entries {
    licenses.get(license_name(entry)) is some(own) and own.has(entry)
  }

  licenses.values().flat_map(own => own)
}
