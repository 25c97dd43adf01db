# Reviews
Since fixed: the first review's bugs 1 and 2 and its case 8, and the second review's bugs 1 to 3. The
owner chose to keep the first review's case 6, and to leave the other findings as they are.

## 2027-01-07, of fecf9f8
I ran the built program on about 70 odd addresses, 70 odd or damaged tags, five encodings, and its
own outline. I tried feeds against ties, moves and blocks, links and pipes as files, OUT in SAVED,
and six runs at once. 400 random pairs of lists and 1,500 random corrections gave no panic. On those
lists the outline was well formed and agreed with the seeds, with `--feeds` and without.

Nothing was overwritten or slow. 200,000 nested folders took 1.2 s, a circle of 30,000 lists 0.6 s,
and 21 hostile lists under 1 s each. 2,000 curators who include one list of 3,000 sites took 5 s.

### Bugs, worst first
Each tag below is in the body of an otherwise sound list. Bugs 1 to 5 end with exit code 0 and
"0 problems".

**1. A link vanishes if a no-break space or a comma comes just before its address's attribute.**
Here `·` stands for U+00A0, which text that's pasted from a web page often has:

    <outline text="Bob"·type="link"·url="https://bob.example/"/>
    <outline text="Bob",url="https://bob.example/"/>

- Right: the site is kept, or else reported. NOTES.md says that a damaged tag's link is kept if it's
  plain to see, and reported if it's in doubt.
- Seen: either line gives `wrote 0 sites from 1 curator, with 0 problems`. So does a tag with no
  `type` whose `htmlUrl` and `xmlUrl` are on lines of their own, indented with no-break spaces.
- Likewise, `<outline type="rss" xmlUrl="https://bob.example/rss" text="Bob"·htmlUrl="https://bob.example/"/>`
  gives the feed as the site and loses the page. `<outline ·text="Tech">` loses the folder.

**2. A sound Windows-1252 or Latin-1 list is misread, which can put a site in the wrong folder.**
Ann files a.example under `Sport`. Bob and Cy, after her in the index, file it under `„Spaß“`. Cy's
list is UTF-8. Bob's is Windows-1252, and declares that.

- Right: `„Spaß“`, by two votes to one (rule 3). NOTES.md says that lists may be Windows-1252.
- Seen: `Sport`. Bob's folder is read as `„Spaߓ`.
- Titles suffer too: `JOSÉ’S BLOG` becomes `JOSɒS BLOG`, and `Viel Spaß…` becomes `Viel Spa߅`.
  In a declared ISO-8859-1 list, `«·Santé·»` becomes `« Sant頻`.

**3. A curly closing quote becomes part of a seed.**

    <outline text="Bob" url="https://bob.example/blog” type="link"/>

- Right: `https://bob.example/blog`, or a report that the address is in doubt (NOTES.md, Files).
- Seen: the seed `https://bob.example/blog%E2%80%9D`.

**4. A relative file name with a less common ending is seeded as a host.**
The input is `<outline text="Ann" type="rss" xmlUrl="syndication.axd"/>`, or a link to `rss.ashx`.

- Right: a file beside the list, or a report, as `index.php5` gets. By NOTES.md an ending makes a
  host if it's also a domain, and these aren't.
- Seen: the seeds `http://syndication.axd/` and `http://rss.ashx/`, which nobody recommended.

**5. A list in ISO-2022-JP is garbled and not reported.**
The list declares that encoding, and has a site in the folder `日記`.

- Right: a report, as Shift_JIS gets. NOTES.md promises one for a list that declares and needs
  another encoding.
- Seen: the folder `$BF|5- (B`.

**6. A list with CR line ends has its problem reported on line 1.**
The whole file is `<opml>\r<body>\r<outline url="bad"/>\r</body></opml>`.

- Right: line 3, as XML counts lines, and as this program does in the index and the alias list.
- Seen: `cy.opml:1: skipped "bad", which isn't a web address`.

### For the owner to decide
I saw each of these. Most follow README.md or NOTES.md, but could hurt. Only the last is reported.

1. **Blocking spam can remove a good blog.** Ann and Bob give only `https://good.example/rss`. Mal
   gives it beside `https://spam.example/`, which is then credited to all three. After
   `block | *.spam.example`, the good feed is in neither output, even with `--feeds`.
2. **The first curator chooses a site's feed.** Mal, first in the index, gives good.example the feed
   `https://spam.example/rss`, and two others give the real one. `--feeds` seeds only Mal's. If
   that's blocked, it seeds neither.
3. **A second `--corrections` replaces the first.** With `--corrections a --corrections b`, the
   sites that a blocks are written. It could be refused.
4. **A relative feed lands on the curator's host.** In Ann's list, `htmlUrl="https://bob.example/"
   xmlUrl="/feed.xml"` gives Bob's site the feed `https://ann.example/feed.xml`. `--feeds` seeds
   that, and a curator who gives only Ann's real feed is credited for Bob's site.
5. **Different blogs can become one site.** Two with `htmlUrl="/"`, and the feeds
   `https://feeds.example/a` and `/b`, become `https://feeds.example/`, and the second feed is lost.
   `/#!/ann` and `/#!/bob` are one site too.
6. **https doesn't always win for a shared feed.** Two sites give it on https, and a third curator
   gives it alone on http. Only the http spelling is seeded. This is NOTES.md's open question.
7. **Turkish names don't match across case.** `Yazılım` and `YAZILIM` are two folders, as are
   `İnternet` and `internet`, though NOTES.md says that names match whatever their case.
8. **A stray quote before `>` cuts a name short.** `text="The "Best" > the rest"` gives the folder
   `The "Best`.
9. **A bare `<outline>` in a value costs the link.** With `description="Why <outline> tags rock"`
   before its `url`, a site is skipped, and the next folder goes inside that site's folder.

## 2027-01-07, second review, of 81751f2
The code is as it was above, so those findings stand, and aren't repeated. I tried includes among a
curator's own lists, entries with several addresses, about 160 more odd addresses, tags and files,
30 corrections, slips in the index and the alias list, and ways to write the arguments.

20,000 international hosts and 20,000 relative addresses agreed with Python's. 60,000 lists with
random damage gave no panic, and each outline was well formed. 100,000 curators of one list, 200,000
aliases, 200,000 problems and 300,000 damaged tags each took under 2 s. The slowest run took 15 s,
for 500 curators who reach 500 lists that all include each other.

### Bugs, worst first
Bugs 1 to 6 end with exit code 0 and "0 problems".

**1. An include loses its folder, and its curator's vote, if the index names her for both lists.**

    https://ann.example/ann.opml | ann.opml | Ann
    https://ann.example/sky.opml | sky.opml | Ann

ann.opml has `<outline text="Astronomy" type="include" url="sky.opml"/>`, and sky.opml has a.example
outside any folder. Bob, next in the index, files it under `Misc`, and Cy under `Astronomy`.

- Right: `Astronomy`, by two votes to one (rule 3). NOTES.md says that an include's text is the folder
  for what it includes. Its exception is for a list that's included twice, and this one isn't.
- Seen: `Misc`. With Ann alone, the site is at the top level and there's no `Astronomy`. Taking her
  name off the second line gives the right answer.

**2. An address that's quoted in a description becomes the site.**

    <outline text="Bob" type="rss" description="[soundcloud url="https://sound.example/1" width="300"]" xmlUrl="https://bob.example/rss"/>

- Right: Bob's feed as the site, or a report that the address is in doubt (NOTES.md, Files).
  README.md allows stray quotes, and nobody recommended sound.example (rule 4).
- Seen: the site "Bob" is `https://sound.example/1`. A second curator who gives only Bob's feed is
  credited for it too.

**3. An emoji that's escaped as two UTF-16 halves is destroyed, which can change a site's folder.**
Ann files a.example under `Misc`, Bob under `&#55357;&#56507; Tech`, and Cy under `💻 Tech`, which is
what Bob's exporter meant.

- Right: `💻 Tech`, as SPEC.md tolerates common escaping mistakes, or else a report.
- Seen: `Misc`. Each half is read as U+FFFD, so different emoji also become the same. The folders
  `&#55357;&#56507;` and `&#55356;&#57269;` merge. Links to `https://bob.example/&#55357;&#56832;` and
  `https://bob.example/&#55357;&#56507;` become one site, `/%EF%BF%BD%EF%BF%BD`, against rule 5.

**4. Some stray punctuation after a host makes another host.**
The input is `url="https://bob.example、"`, with the comma of Chinese and Japanese.

- Right: a report. NOTES.md says that a host with stray punctuation is reported.
- Seen: `https://bob.xn--example-4o3f/`. The same goes for `—`, `•`, the Arabic `،` and the Hindi `।`.

**5. An address with a second scheme is seeded with that scheme as its host.**
The input is `url="http://feed://bob.example/rss"`, as when a form puts `http://` before what's typed.

- Right: Bob's address, or a report, as `http://https://bob.example/` gets.
- Seen: `http://feed//bob.example/rss`. Likewise `http://gemini://bob.example/` gives
  `http://gemini//bob.example/`, and `http://www.http://bob.example` gives `http://www.http//bob.example`.

**6. A file that's cut short isn't reported if a whole document comes before the cut.**
The file is two lists joined by `cat`. The second stops between two links, outside any folder.

- Right: "the file ends before </opml>" and exit code 1, as the second list gets by itself.
- Seen: the links before the cut, and no report.

**7. A good `url` is lost if the entry's `htmlUrl` is filler.**

    <outline text="Bob" type="link" htmlUrl="N/A" url="https://bob.example/"/>

- Right: `N/A` is reported, and Bob's site is kept. By NOTES.md a site's address is its `htmlUrl`, or
  else its `url`, or else its feed's, and a bad `htmlUrl` does give way to a feed.
- Seen: `N/A` is reported, and no site is written. If the entry has a feed too, that's the site.

**8. A word with no value at the end of a tag costs it a link that's plain to see.**

    <outline text="Bob" url="https://bob.example/" selected/>

- Right: the site is kept (NOTES.md, Files).
- Seen: no site, and a report that "this tag never ends". Before another attribute such a word is
  not reported, and spoils a name: `<outline text="Tech" open title="T">` is the folder `Tech" open`.

**9. A missing copy with a very long name stops every run but the first.**
The index names a file of 265 bytes, which couldn't be saved as that's too long for the disk.

- Right: it's reported, and the other links are written (rule 6), as happens while OUT is empty.
- Seen: the next run writes nothing, and exits with 2: "this may lead to one of OUT's files".

**10. An OUT that ends in `/.` is refused.**
The command is `weave saved out/.`, and `out` exists.

- Right: both files, as for `out`, `out/` and `.`. SAVED may be written that way.
- Seen: exit code 3, and "can't write the output: (an invalid path, …".

### For the owner to decide
I saw each of these. They don't break README.md or NOTES.md, but could hurt. Only 3 is reported.

1. **A move can undo a block.** With `move | https://old.example/* | https://new.example/*`, the line
   `block | https://old.example/~mal/*` matches nothing, and Mal is seeded at new.example.
2. **A slip in the index drops a curator.** `https://bob.example/ | bob.opml Bob` lacks its second
   bar, so it names a list with no curator. No such file exists, but nothing looks for it.
3. **A run that can read no list empties both outputs.** It exits with 1, as it does for one bad link,
   so a script can't tell that the earlier seeds are gone.
4. **A block can look right and match nothing.** One that's copied from directory.opml with its
   `&amp;` does so, as does one with two addresses on a line. `https://m.example/@mal/*` lets
   `https://m.example/%40mal` through.
5. **One page can be two sites.** `/A_(b)` and `/A_%28b%29` are, and so are `?q=é` and `?q=%c3%a9`.
   A zero-width space that's pasted at the end of a path is seeded as `%E2%80%8B`.
6. **Folders that look alike can split a vote.** `Tech` with a zero-width space after it isn't `Tech`,
   so one curator's `Misc` beat the two. `❤` and `❤️` differ too, as do `Ann's` and `Ann’s`.
7. **A note at the end of a line is taken for data.** `Technology | Tech | Computers # the usual`
   doesn't merge `Computers`. A NEW of `https://b.example/ (since 2020)` is seeded with its note.
8. **A folder with an `htmlUrl` isn't a folder.** It's seeded as a site, and its sites lose that vote.
9. **A link with no `type` can vanish.** `<outline text="Bob" href="https://bob.example/"/>` and
   `<outline text="https://bob.example/"/>` are taken for empty folders.
