# Notes

## Open questions
None.

## Rules that must always hold
1. Each site that isn't blocked appears once in the outline and once in the seed list.
2. Each curator gets one vote on a site's folder, however often they list it.
3. A site that isn't blocked is in the folder where most curators filed it.
4. A site's credits name everyone who recommended it, and nobody else.
5. Addresses that differ in path case or query, after moving, stay different sites.
6. A circular include is reported, and costs me no link that isn't blocked. Nor does another list's
   being missing or damaged.
7. My saved copies, index, alias list and corrections are never overwritten.
8. A curator who gives only a feed is credited for a page only if more curators give that page for
   it than any other.
9. Neither repeating an entry nor the order of curators in the index changes which site a feed joins.
   That doesn't cover reordering one file's several addresses.
10. No address in either output is longer than 8,000 bytes, before XML escaping.
11. No site or feed in either output has an address that I blocked.
12. A block changes no remaining site's address, title, folder or credits.
13. The order of my corrections changes neither output.
14. With `--feeds`, every feed in the outline is in the seed list, in one of its spellings.
15. `--feeds` changes nothing in the outline, and removes no line from the seed list.
16. Naming a curator again, below their first line, for a list that only they include changes no
    folder or credit, if no includes are circular.
17. A well-formed list that declares Windows-1252 gives the same directory as its UTF-8 copy, unless
    it's also valid UTF-8.
18. Escaping an emoji, whole or as two halves, changes neither output.

## Other rules
Addresses
- The case of the scheme and host, a default port, a user and password, a fragment, `.` and `..`,
  and needless escapes in the path are normalized away. International hosts become Punycode.
- `http` and `https`, a leading `www.` and a trailing slash don't make another site.
- Every fragment is dropped, so `/#!/ann` and `/#!/bob` are one site.
- Invisible characters in a host are dropped. One with stray punctuation is reported.
- A query is kept as written, apart from escaping characters that an address can't hold.
- `&amp;amp;` and a number such as `&amp;#038;` are taken for mistakes, so `?a&amp;amp;b` and
  `?a&amp;b` are one site. Any other name is meant as it stands, so `?a&amp;copy;` and `?a©` are two.
- A merged site keeps the first title, feed and address given, except that https replaces http.
  That goes for the same feed too, but a different feed never replaces the first.
- A site's address is its `htmlUrl`, or else its `url`, or else its feed's. But in an entry of type
  `rss` or `atom` whose `xmlUrl` is missing or blank, the `url` counts just as an `xmlUrl` would.
- A feed that joins a page counts as giving the first spelling of it that's beside that feed.
- A relative `htmlUrl` starts from its feed's address, if that's a good address that names its host,
  as `//example.com/rss` and `example.com/rss` do too.
- Any other relative address starts from its list's in the index, and `example.com/a` means http.
- A site's relative address has to start with `/`, `./`, `../` or `?name=`, or name a file with a
  usual ending such as `.html`. An ending that's also a domain, as in `about.md`, makes a host.
- Only http, https and `feed:` addresses are kept. Others are reported, as is filler such as `N/A`.
- An address that's too long is reported by its first 100 characters, as they were written.
- An outline of type `link`, `rss` or `atom` is reported if it has neither an address nor children.

Includes
- An include has `type="include"`, or is a link whose `url` has a path that ends in `.opml` once
  it's normalized, whatever its query. A link that's only a query has its own list's path.
- It's looked up in the index with its query.
- Its text is the folder for what it includes. Its `htmlUrl` isn't a site.
- If the index names a curator for an included list, that curator alone recommends its sites.
  Otherwise each curator who includes it does.
- Those of a curator's lists that nothing they're credited for includes count first, in the order of
  each list's first line in the index. Then come those that they include, their own too, nearest first.
- If a circle leaves some of their lists unreached, the first of those in the index is next, at the
  top level, and then what it includes. A list that includes itself is such a circle.
- A list that they include twice counts only where it's first reached, even outside every folder.
- Every include that lies on a circle is reported, with its file and line.

Folders and curators
- A site outside every folder isn't a vote for the top level, though its curator is credited.
- A curator who files a site twice votes for the first folder.
- Of tied folders, the one chosen by the curator who is first in the index wins.
- Names match whatever their case and spacing. Aliases apply at every depth.
- A name may be in only one alias group, so aliases don't chain.
- Folders merge only if their parents do, and a vote is for one exact folder, not its parent too.
- A folder that's named like its parent is that parent. One with no site below it is left out.
- The children of a site's outline go beside it. An outline with `isComment="true"` is skipped.
- A curator may have several lists, and a list several curators, by repeating its line in the index.
- A file name with several addresses in the index is one list, whose own address is the first.

Corrections
- `move` and `block` are written in lower case. A block may be repeated, but a move may not.
- A `*` is refused even where normalizing would drop it, as in a fragment. `%2A` isn't a `*`.
- The host after `*.` is normalized like any other, and has no port, user or path.
- `*.www.a.example` blocks a.example too, as that's the same site, but not blog.a.example.
- A moved address has NEW's scheme and host. From `/blog/*` to `/new/*`, `/blog` becomes `/new/`.
- A relative `htmlUrl` starts from its feed as the curator gave it. Then each moves by itself.
- An address that a move makes too long is reported as the curator wrote it. One that's too long
  already isn't moved.
- A NEW that an OLD matches, even its own, is reported on its own line, once no line has any other
  mistake.
- If the feed that a merged site kept is blocked, no other feed takes its place. A curator who gave
  only that feed keeps their credit and vote.
- A problem in a blocked site's entry is still reported.

Seeding feeds
- Two spellings are one feed just if they'd be one site. Only those that the outline shows compete.
- Alphabetical order goes by the bytes of the whole address, for a feed's spellings as for the seeds.
  So `https://www.z.example/rss` wins over `https://z.example/rss`.

Files
- Lists are UTF-8, UTF-16 with a byte-order mark, or Windows-1252. A list that declares and needs
  another encoding is read as one that declares none, and reported.
- Windows-1252 is declared as `windows-1252`, `iso-8859-1` or `latin1`, in any case. That outranks a
  byte-order mark for UTF-8, but not one for UTF-16.
- A reference needs its semicolon, unless it's a number that's escaped just once. Outside an address,
  one that's escaped twice is fully decoded, so `&amp;lt;` is `<`.
- References to the two halves of a UTF-16 pair, side by side, are their character. A lone half is `�`
  in a name, and makes an address bad, even in its fragment.
- A damaged tag's link is kept if it's plain to see. If its address or type is in doubt, that
  attribute is skipped and reported, and so is an address that's outside the head and any outline tag.
  That includes a `url` on another element in the body, even one with a namespace prefix.
- An address that's quoted in a title or a description is reported even if the entry has its own.
- Commas and any kind of space, such as a no-break one, count as a space before an attribute. In a
  value with no quotes, a comma with no space beside it only does so if that attribute is quoted, or
  is one that the program reads. So `url=https://a.example/w=1,h=2` is whole.
- An address or a type that's last in its tag needs no closing quote, if it's one word and doesn't end
  in a curly quote. If a title or a description lacks one there, the tag is reported.
- A title or folder name with no quotes runs on to the next attribute. One that's lost is reported.
- Saved copies have to be inside the saved folder, even by way of a link. A link out of it is
  reported and not followed, and if either output already exists, nothing is written.
- The outline has folders first and then sites, each by name. Credits are in the index's order, and
  seeds in alphabetical order.
