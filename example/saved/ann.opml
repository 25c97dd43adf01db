<?xml version="1.0" encoding="UTF-8"?>
<opml version="2.0">
  <head><title>Ann's blogroll</title></head>
  <body>
    <outline text="Crafts">
      <outline text="Solder & Smoke" type="link" url="http://www.solder.example"/>
      <outline text="Solder & Smoke, again" type="link" url="http://solder.example/#latest"/>
    </outline>
    <outline text="Astronomy" type="include" url="https://club.example/astronomy.opml"/>
  </body>
</opml>
