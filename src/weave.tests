import io
import ./moves { Moves }

fn shown_path(tree: Tree, folder: FolderId?) -> Text {
  found = tree.folders[folder else return ""]
  "{shown_path(tree, found.parent)}{found.name}/"
}

// Each list is its name, its curator or "", and its outlines. Shows each site's place and credits.
fn woven(lists: [(Str, Str, Text)]) -> List<Text> {
  rows = lists.map(((name, curator, _)) => "http://x.example/{name} | {name} | {curator}")
  saved = index.read("index", rows.join("\n"))
  loaded = library.load(saved, Moves.new(), file => {
    (_, _, outlines) = lists.first_where(list => list.0 == file) else fail io.error("x", :missing)
    "<opml>{outlines}</opml>".into_bytes()
  })

  result = weave(saved, loaded.copies, aliases.read("aliases", "Sky | Space"))
  result.directory.sites.map((_, entry) => {
    credits = entry.ballot.votes.keys().map(curator => copy saved.curators[curator])
    "{shown_path(result.tree, entry.ballot.winner())}{entry.link.page.host} by {credits.join(" ")}"
  })
}

fn site(name: Str) -> Text { "<outline url='http://{name}/'/>" }
fn folder(name: Str, inside: Str) -> Text { "<outline text='{name}'>{inside}</outline>" }
fn include(name: Str) -> Text { "<outline type='include' url='{name}'/>" }

test "votes for a folder's aliases are added up" {
  expect woven([
    ("a", "Ann", folder("Food", site("s") + site("s") + site("s"))),
    ("b", "Bob", folder("Space", site("s"))),
    ("c", "Cy", folder("sky", site("s"))),
  ]) == ["Sky/s by Ann Bob Cy"]
}

test "an included list goes in the folder that includes it" {
  expect woven([
    ("a", "Ann", folder("Sky", include("b"))),
    ("b", "", site("s") + folder("Moon", include("c"))),
    ("c", "", folder("Maps", site("t"))),
  ]) == ["Sky/s by Ann", "Sky/Moon/Maps/t by Ann"]
}

test "a curator's own filing comes before that of a list that they include" {
  expect woven([
    ("a", "Ann", include("b") + folder("Mine", site("s"))),
    ("b", "", folder("Theirs", site("s"))),
  ]) == ["Mine/s by Ann"]
}

test "a curator's own lists count in the order of each one's first line in the index" {
  (food, sky) = (folder("Food", site("s")), folder("Sky", site("s")))
  expect woven([("b", "", sky), ("a", "Ann", food), ("b", "Ann", sky)]) == ["Sky/s by Ann"]
}

test "a curator with several lists still has one vote" {
  expect woven([
    ("a1", "Ann", folder("Food", site("s"))),
    ("a2", "Ann", folder("Food", site("s"))),
    ("a3", "Ann", folder("Food", site("s"))),
    ("b", "Bob", folder("Sky", site("s"))),
    ("c", "Cy", folder("Sky", site("s"))),
  ]) == ["Sky/s by Ann Bob Cy"]
}

test "including a curator's list doesn't take their credit, but a shared list credits both" {
  expect woven([
    ("a", "Ann", include("b") + include("c") + site("s")),
    ("b", "Bob", include("a") + include("c") + site("t")),
    ("c", "", include("c") + site("u")),
  ]) == ["s by Ann", "u by Ann Bob", "t by Bob"]
}

test "a feed alone joins its site, but two pages that share a feed stay apart" {
  expect woven([
    ("a", "Ann", "<outline xmlUrl='http://feeds/1'/><outline xmlUrl='http://lone/rss'/>"),
    ("b", "Bob", "<outline htmlUrl='http://s' xmlUrl='https://feeds/1'/>"),
    ("c", "Cy", "<outline htmlUrl='http://t' xmlUrl='https://feeds/1'/>"),
    ("d", "Di", "<outline htmlUrl='http://s' xmlUrl='https://feeds/1'/>"),
  ]) == ["s by Ann Bob Di", "lone by Ann", "t by Cy"]
}

fn with_feed(name: Str) -> Text { "<outline htmlUrl='http://{name}/' xmlUrl='http://feed/'/>" }

test "a page beside a feed counts once for each curator who is credited for the entry" {
  expect woven([
    ("m1", "Mal", with_feed("spam") + include("m3")),
    ("m2", "Mal", with_feed("spam")),
    ("m3", "", with_feed("spam")),
    ("a", "Ann", include("club") + include("m1")),
    ("b", "Bob", include("club")),
    ("club", "", with_feed("s")),
    ("c", "Cy", with_feed("feed")),
  ]) == ["spam by Mal", "s by Ann Bob Cy"]
}
