<?xml version="1.0" encoding="UTF-8"?>
<opml version="2.0">
  <head>
    <title>Blogroll directory</title>
  </head>
  <body>
    <outline text="Astronomy">
      <outline text="Moon Diary" type="link" url="https://sky.example/moon/" recommendedBy="Ann"/>
      <outline text="Moon Maps" type="link" url="https://sky.example/Moon/" recommendedBy="Ann | Cy"/>
    </outline>
    <outline text="Technology">
      <outline text="Solder &amp; Smoke" type="rss" htmlUrl="https://solder.example/" xmlUrl="https://solder.example/rss" recommendedBy="Ann | Bob | Cy"/>
      <outline text="The &quot;Small&quot; Web" type="link" url="https://pages.example/?user=kim&amp;lang=en" recommendedBy="Bob"/>
    </outline>
  </body>
</opml>
