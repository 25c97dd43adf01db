import ./tags

// Shows the kind of an outline that has these attributes.
fn kind_for(written: Str) -> Text {
  found = tags.find_all("<outline {written}/>")
  :outline(given, _) = found[0].tag else panic("no outline")
  match kind_of(given, address.parse("https://ann.example/")) {
    :comment => "comment"
    :folder => "folder"
    :link_without_address => "no address"
    :include(list) => "include {list.text}"
    :site(site) => "page {site.page?.text else "-"}, feed {site.feed?.text else "-"}"
  }
}

test kind_for {
  "text='A' xmlUrl=' '"                     => "folder"
  "isComment='True' url='/a'"               => "comment"
  "type='RSS' href='/a'"                    => "no address"
  "url='/a.opml' htmlUrl='/b'"              => "include /a.opml"
  "type='include' htmlUrl='/a' xmlUrl='/b'" => "include /b"
  "url='/a' htmlUrl='/b'"                   => "page /b, feed -"
  "type='rss' url='/a.opml'"                => "page -, feed /a.opml"
  "type='rss' url='/a' xmlUrl='/b'"         => "page /a, feed /b"
}
