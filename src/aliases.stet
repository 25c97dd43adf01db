// The alias list, which says which folder names mean the same.
import unicode
import ./names
import ./rows { Mistake, Row }

// In a row's first field, this says that the row's other names aren't folders at all.
const no_folder = "-"

pub type Aliases { preferred_by_key: Map<Text, Text> = Map() }

pub fn empty() -> Aliases { Aliases {} }

// Each row is NAME | ALIAS | …. Fails with the first mistake.
pub fn read(file: Str, bytes: [u8]) -> Aliases {
  var aliases = Aliases {}
  rows.for_each(file, bytes, row => aliases.add(row))
  aliases
}

// A name can have only one meaning, so aliases can't form a chain or a circle.
fn Aliases.add(edit self, row: Row) {
  group = row.fields.map(field => names.tidy(field))
  if group.any(name => name.is_empty()) { fail Mistake { message: "a folder's name is missing" } }

  for name in group {
    meaning = @preferred_by_key.get_or_insert(unicode.name_key(name), group[0])
    if unicode.name_key(meaning) != unicode.name_key(group[0]) {
      fail Mistake { message: "\"{name}\" is already in the row for \"{meaning}\"" }
    }
  }
}

// Returns the name to use for a folder, or none if its contents belong in its parent.
pub fn Aliases.preferred(self, name: Str) -> Text? {
  listed = @preferred_by_key.get(unicode.name_key(name)) else return name
  if listed == no_folder { none } else { listed }
}
