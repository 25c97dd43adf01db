<?xml version="1.0" encoding="UTF-8"?>
<opml version="2.0">
  <head><title>Cy's links</title></head>
  <body>
    <outline text="computers">
      <outline text="S&amp;amp;S" type="rss" xmlUrl="http://solder.example/rss"/>
    </outline>
    <outline text="Moon maps" type="link" url="HTTPS://Sky.Example:443/Moon"/>
  </body>
</opml>
