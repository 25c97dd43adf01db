# Reviews

## 2027-01-07, of fecf9f8
I ran the built program on about 70 odd addresses, 70 odd or damaged tags, five encodings, and its
own outline. I tried feeds against ties, moves and blocks, links and pipes as files, OUT in SAVED,
and six runs at once. 400 random pairs of lists and 1,500 random corrections gave no panic. On those
lists the outline was well formed and agreed with the seeds, with `--feeds` and without.

Nothing was overwritten or slow. 200,000 nested folders took 1.2 s, a circle of 30,000 lists 0.6 s,
and 21 hostile lists under 1 s each. 2,000 curators who include one list of 3,000 sites took 5 s.

### Bugs, worst first
Each tag below is in the body of an otherwise sound list. Bugs 1 to 5 end with exit code 0 and
"0 problems".

**1. A link vanishes if a no-break space or a comma comes just before its address's attribute.**
Here `·` stands for U+00A0, which text that's pasted from a web page often has:

    <outline text="Bob"·type="link"·url="https://bob.example/"/>
    <outline text="Bob",url="https://bob.example/"/>

- Right: the site is kept, or else reported. NOTES.md says that a damaged tag's link is kept if it's
  plain to see, and reported if it's in doubt.
- Seen: either line gives `wrote 0 sites from 1 curator, with 0 problems`. So does a tag with no
  `type` whose `htmlUrl` and `xmlUrl` are on lines of their own, indented with no-break spaces.
- Likewise, `<outline type="rss" xmlUrl="https://bob.example/rss" text="Bob"·htmlUrl="https://bob.example/"/>`
  gives the feed as the site and loses the page. `<outline ·text="Tech">` loses the folder.

**2. A sound Windows-1252 or Latin-1 list is misread, which can put a site in the wrong folder.**
Ann files a.example under `Sport`. Bob and Cy, after her in the index, file it under `„Spaß“`. Cy's
list is UTF-8. Bob's is Windows-1252, and declares that.

- Right: `„Spaß“`, by two votes to one (rule 3). NOTES.md says that lists may be Windows-1252.
- Seen: `Sport`. Bob's folder is read as `„Spaߓ`.
- Titles suffer too: `JOSÉ’S BLOG` becomes `JOSɒS BLOG`, and `Viel Spaß…` becomes `Viel Spa߅`.
  In a declared ISO-8859-1 list, `«·Santé·»` becomes `« Sant頻`.

**3. A curly closing quote becomes part of a seed.**

    <outline text="Bob" url="https://bob.example/blog” type="link"/>

- Right: `https://bob.example/blog`, or a report that the address is in doubt (NOTES.md, Files).
- Seen: the seed `https://bob.example/blog%E2%80%9D`.

**4. A relative file name with a less common ending is seeded as a host.**
The input is `<outline text="Ann" type="rss" xmlUrl="syndication.axd"/>`, or a link to `rss.ashx`.

- Right: a file beside the list, or a report, as `index.php5` gets. By NOTES.md an ending makes a
  host if it's also a domain, and these aren't.
- Seen: the seeds `http://syndication.axd/` and `http://rss.ashx/`, which nobody recommended.

**5. A list in ISO-2022-JP is garbled and not reported.**
The list declares that encoding, and has a site in the folder `日記`.

- Right: a report, as Shift_JIS gets. NOTES.md promises one for a list that declares and needs
  another encoding.
- Seen: the folder `$BF|5- (B`.

**6. A list with CR line ends has its problem reported on line 1.**
The whole file is `<opml>\r<body>\r<outline url="bad"/>\r</body></opml>`.

- Right: line 3, as XML counts lines, and as this program does in the index and the alias list.
- Seen: `cy.opml:1: skipped "bad", which isn't a web address`.

### For the owner to decide
I saw each of these. Most follow README.md or NOTES.md, but could hurt. Only the last is reported.

1. **Blocking spam can remove a good blog.** Ann and Bob give only `https://good.example/rss`. Mal
   gives it beside `https://spam.example/`, which is then credited to all three. After
   `block | *.spam.example`, the good feed is in neither output, even with `--feeds`.
2. **The first curator chooses a site's feed.** Mal, first in the index, gives good.example the feed
   `https://spam.example/rss`, and two others give the real one. `--feeds` seeds only Mal's. If
   that's blocked, it seeds neither.
3. **A second `--corrections` replaces the first.** With `--corrections a --corrections b`, the
   sites that a blocks are written. It could be refused.
4. **A relative feed lands on the curator's host.** In Ann's list, `htmlUrl="https://bob.example/"
   xmlUrl="/feed.xml"` gives Bob's site the feed `https://ann.example/feed.xml`. `--feeds` seeds
   that, and a curator who gives only Ann's real feed is credited for Bob's site.
5. **Different blogs can become one site.** Two with `htmlUrl="/"`, and the feeds
   `https://feeds.example/a` and `/b`, become `https://feeds.example/`, and the second feed is lost.
   `/#!/ann` and `/#!/bob` are one site too.
6. **https doesn't always win for a shared feed.** Two sites give it on https, and a third curator
   gives it alone on http. Only the http spelling is seeded. This is NOTES.md's open question.
7. **Turkish names don't match across case.** `Yazılım` and `YAZILIM` are two folders, as are
   `İnternet` and `internet`, though NOTES.md says that names match whatever their case.
8. **A stray quote before `>` cuts a name short.** `text="The "Best" > the rest"` gives the folder
   `The "Best`.
9. **A bare `<outline>` in a value costs the link.** With `description="Why <outline> tags rock"`
   before its `url`, a site is skipped, and the next folder goes inside that site's folder.
