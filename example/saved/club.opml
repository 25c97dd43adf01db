<?xml version="1.0" encoding="UTF-8"?>
<opml version="2.0">
  <head><title>The astronomy club's reading list</title></head>
  <body>
    <outline text="Moon&nbsp;Maps" type="link" url="https://sky.example/Moon/"/>
    <outline text="Moon Diary" type="link" url="https://sky.example/moon/"/>
  </body>
</opml>
