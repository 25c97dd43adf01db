// A slow, plain model of the rules, which comparisons.tests holds the whole command to.
// It calls none of the program's code.
import random { Rng }

pub type ListName = north | south | east | west | club

pub table Curator | written: Str | shown: Str {
  ann             | "Ann"        | "Ann"
  ann_again       | " Ann "      | "Ann"
  bob             | "Bob"        | "Bob"
  cy              | "Cy"         | "Cy"
  di              | "Di"         | "Di"
}

const alias_list = "Technology | Tech | Computers\n- | Blogroll"

// `merged` is the folder that the alias list and the rules on case make of `written`.
pub table FolderName | written: Str | merged: Str {
  top                | ""           | ""
  dropped            | "blogroll"   | ""
  tech               | "Tech"       | "Technology/"
  computers          | "COMPUTERS"  | "Technology/"
  food               | "Food"       | "Food/"
  sky                | "Sky"        | "Sky/"
}

// Spellings with one `site` are merged.
pub table Spelling | written: Str                         | normal: Str                 | site: Str {
  plain            | "https://s.example/a"                | "https://s.example/a"       | "a"
  messy            | "HTTPS://S.example:443/x/../%61#top" | "https://s.example/a"       | "a"
  insecure         | "http://s.example/a"                 | "http://s.example/a"        | "a"
  www              | "http://www.s.example/a"             | "http://www.s.example/a"    | "a"
  slash            | "https://s.example/a/"               | "https://s.example/a/"      | "a"
  capital          | "https://s.example/A"                | "https://s.example/A"       | "A"
  query            | "https://s.example/a?b&c"            | "https://s.example/a?b&c"   | "a?b&c"
  escaped          | "http://s.example/a?b&amp;c"         | "http://s.example/a?b&c"    | "a?b&c"
  name             | "https://s.example/a?&amp;gt;"       | "https://s.example/a?&gt;"  | "a?&gt;"
  sign             | "https://s.example/a?&gt;"           | "https://s.example/a?%3E"   | "a?>"
  rss              | "https://s.example/rss"              | "https://s.example/rss"     | "rss"
  other_rss        | "feed://www.s.example/rss/"          | "http://www.s.example/rss/" | "rss"
  atom             | "https://s.example/atom"             | "https://s.example/atom"    | "atom"
}

pub table Feed | spelling: Spelling {
  rss          | :rss
  other_rss    | :other_rss
  atom         | :atom
}

// Each list has a second address here, which an include may use to the same effect.
const mirror = "https://mirror.example/"

pub type Target =
  | page(Spelling)
  | feed(Feed)
  | page_and_feed(Spelling, Feed)
  | include(ListName, FolderName, is_by_mirror: Bool)

// Each entry is a line of its list, with two folders around its target.
pub data Entry { list: ListName, outer: FolderName, inner: FolderName, target: Target }

pub data World {
  owners: List<(ListName, Curator)>,
  entries: List<Entry>,
  missing: ListName?,
  cut_short: ListName?,
}

// A line of the directory. `feed` is empty if there's none.
pub data Site is Ordered { folder: Text, address: Text, feed: Text, credits: Text }

// The model has no say in a site's title, so that's kept beside it.
pub data TitledSite { title: Text, site: Site }

data Listing { curator: Text, folder: Text, page: Spelling, feed: Feed? }

pub fn busy_world(edit rng: Rng) -> World {
  var world = World { owners: [], entries: [], missing: none, cut_short: none }
  for _ in 0..rng.below(6) {
    world.owners.push((pick(edit rng, ListName.all), pick(edit rng, Curator.all)))
  }

  for _ in 0..40 {
    target: Target = match rng.below(6) {
      0 => :feed(pick(edit rng, Feed.all))
      1 => :page_and_feed(pick(edit rng, Spelling.all), pick(edit rng, Feed.all))
      2 => :include(pick(edit rng, ListName.all), pick(edit rng, FolderName.all), rng.below(2) == 0)
      else => :page(pick(edit rng, Spelling.all))
    }

    world.entries.push(Entry {
      list: pick(edit rng, ListName.all),
      outer: pick(edit rng, FolderName.all),
      inner: if rng.below(3) == 0 { pick(edit rng, FolderName.all) } else { :top },
      target,
    })
  }

  if rng.below(3) == 0 { world.missing = pick(edit rng, ListName.all) }
  if rng.below(3) == 0 { world.cut_short = pick(edit rng, ListName.all) }
  world
}

pub fn pick<T: Copy>(edit rng: Rng, choices: [T]) -> T { choices[rng.below(choices.size)] }

// An index needs a curator, so Ann always has a list.
fn World.all_owners(self) -> List<(ListName, Curator)> { @owners + [(ListName.north, Curator.ann)] }

fn World.lists_in_order(self) -> List<ListName> {
  Set.of(@all_owners().map(owner => owner.0) + ListName.all).keys()
}

fn World.curators_in_order(self) -> List<Text> {
  Set.of(@all_owners().map(owner => copy owner.1.shown)).keys()
}

fn World.entries_of(self, list: ListName) -> List<Entry> {
  @entries.filter(entry => entry.list == list and @missing != list)
}

pub fn World.files(self) -> List<(Text, Text)> {
  rows = @all_owners().map(((list, curator)) => "{row_for(list)} | {curator.written}")
    + ListName.all.map(list => "{row_for(list)}\n{mirror}{list.name} | ./{list.name}")
  var files: List<(Text, Text)> = [
    ("saved/index.txt", rows.join("\n")),
    ("aliases.txt", alias_list),
  ]
  for list in ListName.all.filter(list => @missing != list) {
    lines = @entries_of(list).map(entry => outline_for(entry)).join("\n")
    files.push(
      ("saved/{list.name}", "<opml>{lines}{if @cut_short == list { "" } else { "</opml>" }}")
    )
  }

  files
}

fn row_for(list: ListName) -> Text { "https://x.example/{list.name} | {list.name}" }

fn outline_for(entry: Entry) -> Text {
  attributes = match entry.target {
    :page(page) => "url='{page.written}'"
    :feed(feed) => "xmlUrl='{feed.spelling.written}'"
    :page_and_feed(page, feed) => "htmlUrl='{page.written}' xmlUrl='{feed.spelling.written}'"
    :include(list, folder, is_by_mirror) => {
      start = if is_by_mirror { mirror } else { "" }
      "type='include' text='{folder.written}' url='{start}{list.name}'"
    }
  }

  inner = "<outline text='{entry.inner.written}'><outline {attributes}/></outline>"
  "<outline text='{entry.outer.written}'>{inner}</outline>"
}

fn inside(path: Str, folder: FolderName) -> Text {
  if path.ends_with(folder.merged) { path } else { "{path}{folder.merged}" }
}

fn World.includes(self, from: ListName, to: ListName) -> Bool {
  @entries_of(from).any(entry => entry.target is :include(next, _, _) and next == to)
}

fn World.is_unnamed(self, list: ListName) -> Bool { @all_owners().all(owner => owner.0 != list) }

fn World.own_lists(self, curator: Str) -> List<ListName> {
  @lists_in_order().filter(list => {
    @all_owners().any(owner => owner.0 == list and owner.1.shown == curator)
  })
}

fn World.credited_lists(self, curator: Str) -> List<ListName> {
  var lists = @own_lists(curator)
  for _ in ListName.all {
    lists = ListName.all.filter(list => {
      lists.has(list) or (@is_unnamed(list) and lists.any(from => @includes(from, list)))
    })
  }

  lists
}

// Returns each world that names a curator again, below their first line, for a list that only they
// include.
pub fn World.with_a_curator_named_again(self) -> List<World> {
  owners = @all_owners()
  var worlds = List<World>()
  for list in ListName.all.filter(list => @is_unnamed(list)) {
    [name] = @curators_in_order().filter(each => @credited_lists(each).has(list)) else continue
    first = owners.find_where(owner => owner.1.shown == name) else panic("no line")
    for at in first + 1..=owners.size {
      worlds.push(World { ..self, owners: owners[..at] + [(list, owners[first].1)] + owners[at..] })
    }
  }

  worlds
}

// Returns a curator's listings, in the order that they count.
fn World.listings_of(self, curator: Str) -> List<Listing> {
  (own, credited) = (@own_lists(curator), @credited_lists(curator))
  var lists = List<(ListName, Text)>(), listings = List<Listing>()
  for list in own {
    if not credited.any(from => @includes(from, list)) { lists.push((list, "")) }
  }

  for turn in 0..credited.size {
    if turn == lists.size {
      unreached = own.first_where(list => lists.all(each => each.0 != list)) else panic("none left")
      lists.push((unreached, ""))
    }

    (list, top) = copy lists[turn]
    for entry in @entries_of(list) {
      folder = inside(inside(top, entry.outer), entry.inner)
      (page, feed): (Spelling, Feed?) = match entry.target {
        :page(given) => (given, none)
        :feed(given) => (given.spelling, given)
        :page_and_feed(given, beside) => (given, beside)
        :include(next, name, _) => {
          if credited.has(next) and lists.all(each => each.0 != next) {
            lists.push((next, inside(folder, name)))
          }

          continue
        }
      }

      listings.push(Listing { curator, folder, page, feed })
    }
  }

  listings
}

// Returns the other site that more curators give beside a feed than any else.
fn most_given(listings: [Listing], feed: Spelling) -> Text? {
  beside =
    listings.filter(each => each.feed?.spelling.site == feed.site and each.page.site != feed.site)
  sites = Set.of(beside.map(each => copy each.page.site)).keys()
  copy sites.first_where(site => {
    sites.all(other => other == site or curators_of(beside, other) < curators_of(beside, site))
  })
}

fn curators_of(listings: [Listing], site: Str) -> Int {
  Set.of(listings.filter(each => each.page.site == site).map(each => copy each.curator)).size
}

// Returns the first spelling of a site that's given beside a feed, in the lists that are read.
fn World.spelling_beside(self, feed: Spelling, site: Str) -> Spelling {
  for list in @lists_in_order().filter(list => @is_read(list)) {
    for entry in @entries_of(list) {
      if entry.target is :page_and_feed(page, beside)
          and beside.spelling.site == feed.site
          and page.site == site {
        return page
      }
    }
  }

  panic("nobody gives it")
}

// Returns every curator's listings, with a page for each feed that's alone and has one.
fn World.listings(self) -> List<Listing> {
  given = @curators_in_order().flat_map(curator => @listings_of(curator))
  given.map(listing => {
    is_feed_alone = listing.feed?.spelling.site == listing.page.site
    if is_feed_alone and most_given(given, listing.page) is some(site) {
      Listing { ..listing, page: @spelling_beside(listing.page, site) }
    } else {
      listing
    }
  })
}

pub fn World.sites(self) -> List<Site> {
  everyones = @listings()
  Set.of(everyones.map(listing => listing.page.site)).keys().map(site => {
    listings = everyones.filter(listing => listing.page.site == site)
    credits = Set.of(listings.map(listing => copy listing.curator)).keys()
    votes = credits.filter_map(curator => {
      copy listings.first_where(each => each.curator == curator and each.folder != "")?.folder
    })

    winner = votes.first_where(vote => {
      votes.all(other => votes.count(each => each == other) <= votes.count(each => each == vote))
    })

    named = listings.first_where(each => each.page.normal.starts_with("https")) else listings[0]
    feeds = listings.filter_map(each => each.feed?.spelling)
    secure =
      feeds.first_where(each => each.site == feeds[0].site and each.normal.starts_with("https"))
    Site {
      folder: winner else "",
      address: named.page.normal,
      feed: (secure else feeds.first())?.normal else "",
      credits: credits.join(" | "),
    }
  })
}

fn World.leads_to(self, from: ListName, to: ListName) -> Bool {
  var seen = Set.of([from])
  for _ in ListName.all {
    for list in seen.keys() {
      for entry in @entries_of(list) {
        if entry.target is :include(next, _, _) { seen.add(next) }
      }
    }
  }

  seen.has(to)
}

fn World.is_read(self, list: ListName) -> Bool {
  @all_owners().any(owner => @leads_to(owner.0, list))
}

// Returns the lines that report problems, in no particular order.
pub fn World.problems(self) -> List<Text> {
  var problems = List<Text>()
  for list in ListName.all.filter(list => @is_read(list)) {
    start = "weave: {list.name}"
    if @missing == list {
      problems.push("{start}: can't be read: no such file or folder")
    } else if @cut_short == list {
      problems.push("{start}: the file ends before </opml>, so links may be missing")
    }

    for at, entry in @entries_of(list) {
      if entry.target is :include(next, _, _) and @leads_to(next, list) {
        problems.push("{start}:{at + 1}: circular include: {next.name} leads back to this list")
      }
    }
  }

  problems
}

// Returns the lines that --feeds adds for an outline. `site_of` is alike for all of one's
// spellings.
pub fn feed_lines(sites: [Site], site_of: fn(Str) -> Text) -> List<Text> {
  shown = sites.map(site => site.feed).filter(feed => feed != "").sorted()
  best_first = shown.filter(feed => feed.starts_with("https:"))
    + shown.filter(feed => feed.starts_with("http:"))
  var seeded = sites.map(site => site_of(site.address)), lines = List<Text>()
  for feed in best_first {
    if not seeded.has(site_of(feed)) {
      seeded.push(site_of(feed))
      lines.push(feed)
    }
  }

  lines
}

pub fn site_of(address: Str) -> Text {
  (Spelling.all.first_where(each => each.normal == address) else panic("not given")).site
}

// Reads the outline that the command wrote.
pub fn read_outline(outline: Str) -> List<TitledSite> {
  var path = List<Text>(), sites = List<TitledSite>(), folders = Set<Text>()
  for line in outline.lines() {
    folder = path.join("")
    match line.trim().replace("&amp;", "&").split('"').list() {
      ["<outline text=", name, ">"] => {
        path.push("{name}/")
        expect not folders.has(path.join(""))
        folders.add(path.join(""))
      }
      ["</outline>"] => expect path.pop() is not none
      [_, title, _, "link", " url=", address, _, credits, "/>"] =>
        sites.push(TitledSite { title, site: Site { folder, address, feed: "", credits } })
      [_, title, _, "rss", " htmlUrl=", address, " xmlUrl=", feed, _, credits, "/>"] =>
        sites.push(TitledSite { title, site: Site { folder, address, feed, credits } })
      else => expect not line.contains("outline")
    }
  }

  expect path.is_empty()
  expect folders.all(folder => sites.any(each => each.site.folder.starts_with(folder)))
  sites
}
