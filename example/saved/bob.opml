<?xml version="1.0" encoding="UTF-8"?>
<opml version="2.0">
  <head><title>Bob's feeds</title></head>
  <body>
    <outline text="Subscriptions">
      <outline text="Tech">
        <outline text="Solder" type="rss" htmlUrl="https://solder.example/" xmlUrl="https://solder.example/rss"/>
        <outline text="The "Small" Web" type="link" url="https://pages.example/?user=kim&lang=en"/>
      </outline>
    </outline>
  </body>
</opml>
