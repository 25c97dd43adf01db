# Where it was published              | Saved copy | Curator
https://ann.example/blogroll.opml     | ann.opml   | Ann
https://bob.example/feeds.opml        | bob.opml   | Bob
https://cy.example/links.opml         | cy.opml    | Cy
https://club.example/astronomy.opml   | club.opml
