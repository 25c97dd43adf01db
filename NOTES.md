# Notes

A numbered limit is an exception that's in [README.md's list](README.md#limits).

## Rules that must always hold
1. Each site that isn't blocked appears once in the outline and once in the seed list.
2. Each curator gets one vote on a site's folder, however often they list it.
3. A site that isn't blocked is in the folder where most curators filed it.
4. A site's credits name everyone who recommended it, and nobody else.
5. Addresses that differ in path case or query, after moving, stay different sites.
6. A circular include is reported, and costs me no link that isn't blocked. Nor does another list's
   being missing or damaged (limit 12, for a missing copy's long name).
7. My saved copies, index, alias list and corrections are never overwritten.
8. A curator who gives only a feed is credited for a page only if more curators give that page for
   it than any other.
9. Neither repeating an entry nor the order of curators in the index changes which site a feed joins.
   That doesn't cover reordering one file's several addresses.
10. No address in either output is longer than 8,000 bytes, before XML escaping.
11. No site or feed in either output has an address that I blocked.
12. A block changes no remaining site's address, title, folder or credits.
13. The order of my corrections changes neither output.
14. With `--feeds`, every feed in the outline is in the seed list, in one of its spellings.
15. `--feeds` changes nothing in the outline, and removes no line from the seed list.
16. Naming a curator again, below their first line, for a list that only they include changes no
    folder or credit, if no includes are circular.
17. A well-formed list that declares Windows-1252 gives the same directory as its UTF-8 copy, unless
    it's also valid UTF-8.
18. Escaping an emoji, whole or as two halves, changes neither output.

## Other rules
### Addresses
- Only http, https and `feed:` addresses are kept. Others are reported, as are filler such as `N/A`
  and a host with stray punctuation (limit 7).
- The case of the scheme and host, invisible characters in a host, a default port, a user and
  password, any fragment, `.` and `..`, and needless escapes in the path are normalized away.
  International hosts become Punycode. A query is kept as written, apart from escaping characters
  that an address can't hold.
- A relative address starts from its list's in the index, and `example.com/a` means http. But a
  relative `htmlUrl` starts from its feed, before any move, if that's a good address that names its
  host, as `//example.com/rss` and `example.com/rss` do too. A site's relative address has to start
  with `/`, `./`, `../` or `?name=`, or name a file with a usual ending such as `.html`. An ending
  that's also a domain, as in `about.md`, makes a host (limit 7).
- An address that's too long is reported by its first 100 characters, as the curator wrote them, even
  if a move made it so. One that's too long already isn't moved.

### Entries and sites
- A site's address is its `htmlUrl`, or else its `url`, or else its feed's (limit 8). But in an entry
  of type `rss` or `atom` whose `xmlUrl` is missing or blank, the `url` counts as an `xmlUrl` would.
- An outline of type `link`, `rss` or `atom` is reported if it has neither an address nor children.
- The children of a site's outline go beside it. An outline with `isComment="true"` is skipped.
- A merged site keeps the first title, feed and address given, except that https replaces http. That
  goes for the same feed too, and two spellings are one feed just if they'd be one site.
- A feed that joins a page counts as giving the first spelling of it that's beside that feed. If that
  feed is blocked, a curator who gave only the feed keeps their credit and vote.

### Includes
- An include has `type="include"`, or is a link whose `url` has a path that ends in `.opml` once it's
  normalized, whatever its query. A link that's only a query has its own list's path. The list is
  looked up in the index with its query.
- An include's text is the folder for what it includes. Its `htmlUrl` isn't a site.
- Those of a curator's lists that nothing they're credited for includes count first, in the order of
  each list's first line in the index. Then come those that they include, their own too, nearest
  first. A list counts only where it's first reached, even outside every folder. If a circle leaves
  some of their lists unreached, the first of those in the index is next, at the top level, and then
  what it includes.
- Every include that lies on a circle is reported, with its file and line. A list that includes
  itself is a circle.

### Folders and curators
- A site outside every folder isn't a vote for the top level, though its curator is credited.
- Of tied folders, the one chosen by the curator who is first in the index wins.
- Names match whatever their case and spacing (limit 10).
- Aliases apply at every depth. A name may be in only one alias group, so aliases don't chain.
- Folders merge only if their parents do, and a vote is for one exact folder, not its parent too.
- A folder that's named like its parent is that parent. One with no site below it is left out.
- A curator may have several lists, and a list several curators or addresses, by repeating its line
  in the index. A list's own address is the first.

### Corrections
- `move` and `block` are written in lower case. A block may be repeated.
- A `*` is refused even where normalizing would drop it, as in a fragment. `%2A` isn't a `*`.
- The host after `*.` is normalized like any other, and has no port, user or path. `*.www.a.example`
  blocks a.example too, as that's the same site, but not blog.a.example.
- A moved address has NEW's scheme and host. From `/blog/*` to `/new/*`, `/blog` becomes `/new/`.
- A NEW that an OLD matches is reported on its own line, once no line has any other mistake.

### Encodings and escapes
- A list is UTF-16 if a byte-order mark says so, and otherwise UTF-8 if all of it is valid as that.
  Failing that, it's wholly Windows-1252 if it declares `windows-1252`, `iso-8859-1` or `latin1`, in
  any case, even after a byte-order mark for UTF-8. In any other list, only the bytes that aren't
  UTF-8 are read as Windows-1252, and it's reported if it declares and needs another encoding
  (limit 11, for ISO-2022-JP).
- A reference needs its semicolon, unless it's a number that's escaped just once. Outside an address,
  one that's escaped twice is fully decoded, so `&amp;lt;` is `<`. In an address, only `&amp;amp;` and
  a number such as `&amp;#038;` are. So `?a&amp;amp;b` and `?a&amp;b` are one site, but
  `?a&amp;copy;` and `?a©` are two.
- References to the two halves of a UTF-16 pair, side by side, are their character. A lone half is `�`
  in a name, and makes an address bad, even in its fragment.

### Damaged tags
- A damaged tag's link is kept if it's plain to see (limit 9). If its address or type is in doubt,
  that attribute is skipped and reported, and so is an address that's outside the head and any outline
  tag. That includes a `url` on another element in the body, even one with a namespace prefix.
- Quotes inside a title or a description are paired off like brackets, and the value runs to the first
  one that's left over and that the rest of the tag can follow. An address that's quoted there, as in
  `description="[player url="https://sound.example/1"]"`, is skipped and reported, even if the entry
  has its own. If no quote is left over, the value is taken to lack its last one, so
  `text="Blog url="https://a.example/"` keeps its link.
- An address or a type that's last in its tag needs no closing quote, if it's one word and doesn't end
  in a curly quote. If a title or a description lacks one there, the tag is reported.
- Commas and any kind of space count as a space before an attribute. In a value with no quotes, a
  comma with no space beside it only does so if that attribute is quoted, or is one that the program
  reads. So `url=https://a.example/w=1,h=2` is whole.
- A title or folder name with no quotes runs on to the next attribute. One that's lost is reported.

### Files
- Saved copies have to be inside the saved folder, even by way of a link. A link out of it is
  reported and not followed, and if either output already exists, nothing is written.
- The outline has folders first and then sites, each by name, and credits in the index's order. Seeds
  are in alphabetical order, which goes by the bytes of the whole address, as it does among a feed's
  spellings. So `https://www.z.example/rss` comes before `https://z.example/rss`.
