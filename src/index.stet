// The local index, which says where each list is saved and whose it is.
import unicode
import ./address { Address, Identity }
import ./names
import ./problem { Problem }
import ./rows { Mistake, Row }

// A position in the index's `curators`.
pub type CuratorId = Size

// A position in the index's `lists`.
pub type ListId = Size

// A list that has no curator is only read if another includes it. A file is one list however many
// addresses it has, and `address` is the first.
pub data SavedList { address: Address, file: Text, curators: List<CuratorId> = [] }

pub type Index {
  pub readonly lists: List<SavedList> = [],
  pub readonly curators: List<Text> = [],
  list_ids: Map<Identity, ListId> = Map(),
  lists_by_file: Map<Text, ListId> = Map(),
  curator_ids: Map<Text, CuratorId> = Map(),
}

// Each row is ADDRESS | FILE, or ADDRESS | FILE | CURATOR. Fails with the first mistake.
pub fn read(file: Str, bytes: [u8]) -> Index {
  var index = Index {}
  rows.for_each(file, bytes, row => index.add(row))
  if index.curators.is_empty() {
    fail Problem { file, message: "no line names a curator, so there's no list to start from" }
  }

  index
}

pub fn Index.find(self, wanted: Address) -> ListId? { @list_ids.get(wanted.identity()) }

fn Index.add(edit self, row: Row) {
  if row.fields.size is not 2..=3 or row.fields[1].is_empty() {
    fail Mistake { message: "expected ADDRESS | FILE, or ADDRESS | FILE | CURATOR" }
  }

  (written, file) = (row.fields[0], row.fields[1].trim_prefix("./"))
  saved_from = address.parse(written) catch refusal {
    fail Mistake { message: refusal.message(written) }
  }

  if file.split('/').any(name => name is "" | "." | "..") {
    fail Mistake { message: "\"{file}\" isn't a path inside the index's folder" }
  }

  list = @lists_by_file.get_or_insert(file, @lists.size)
  if list == @lists.size { @lists.push(SavedList { address: saved_from, file }) }
  known = @list_ids.get_or_insert(saved_from.identity(), list)
  if known != list {
    fail Mistake { message: "this address is already saved as {@lists[known].file}" }
  }

  name = names.tidy(row.fields.get(2) else "")
  if name.is_empty() { return }
  curator = @curator_ids.get_or_insert(unicode.name_key(name), @curators.size)
  if curator == @curators.size { @curators.push(name) }
  _ = @lists[list].curators.push_unique(curator)
}
