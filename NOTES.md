# Notes

## Open questions
SPEC.md leaves these open. Each says what the program does today.

- **Who recommends the sites of an included list?** If the index names a curator for that list, that
  curator alone does, so being included by friends doesn't multiply anyone's vote. Otherwise each
  curator who includes it does.
- **Is a site outside every folder a vote for the top level?** No. The curator is credited, but
  hasn't filed it. Otherwise flat blogrolls would pull the most popular sites out of their folders.
- **Which folder gets the vote of a curator who files a site twice?** The first.
- **Who wins a tie?** Of the tied folders, the one chosen by the curator who is first in the index.
- **Are `http` and `https`, a leading `www.` and a trailing slash one site?** Yes. They can differ
  in principle, but in blogrolls they're the usual duplicates.

## Rules that must always hold
1. Each site appears once in the outline and once in the seed list.
2. Each curator gets one vote on a site's folder, however often they list it.
3. A site is in the folder where most curators filed it.
4. A site's credits name everyone who recommended it, and nobody else.
5. Addresses that differ in path case or query stay different sites.
6. A circular include is reported, and costs me no link. Nor does another list's being missing or
   damaged.
7. My saved copies, index and alias list are never overwritten.
