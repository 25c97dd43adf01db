fn pattern(written: Str) -> Pattern {
  site = address.parse(written.trim_suffix("*")).identity()
  Pattern { site, has_star: written.ends_with("*") }
}

fn best_of(written: [Str], wanted: Str) -> Pattern? {
  var patterns = Patterns.new()
  for each in written { patterns.add(pattern(each)) }
  patterns.best_match(address.parse(wanted).identity())
}

fn is_match(written: Str, wanted: Str) -> Bool { best_of([written], wanted) is not none }

test is_match {
  "https://a.example/blog", "http://WWW.a.example/blog/#top"  => true
  "https://a.example/blog", "https://a.example/blog/a"        => false
  "https://a.example/blog", "https://a.example/blog?p=1"      => false
  "https://a.example/?p=1", "https://a.example?p=1"           => true
  "https://a.example/blog/*", "http://www.a.example/blog"     => true
  "https://a.example/blog/*", "https://a.example/blog/?p=1"   => true
  "https://a.example/blog/*", "https://a.example/blog/a/b?p"  => true
  "https://a.example/blog/*", "https://a.example/blog//"      => true
  "https://a.example/blog/*", "https://a.example/blogs"       => false
  "https://a.example/blog/*", "https://a.example/Blog/a"      => false
  "https://a.example/blog/*", "https://a.example/blog%2Fa"    => false
  "https://a.example/blog/*", "https://a.example/?/blog/"     => false
  "https://a.example/blog/*", "https://a.example:8080/blog/a" => false
  "https://www.a.example/*", "https://a.example"              => true
  "https://a.example/*", "https://blog.a.example/"            => false
}

test "an exact address wins, and otherwise the longest path" {
  written: List<Str> = ["http://a/*", "http://a/b/*", "http://a/b/c/*", "http://a/b/c"]
  given = if each(false, true) { written.reversed() } else { written }
  expect best_of(given, "http://a/b/c/") == pattern("http://a/b/c")
  expect best_of(given, "http://a/b/c?d") == pattern("http://a/b/c/*")
  expect best_of(given, "http://a/b/cd") == pattern("http://a/b/*")
  expect best_of(given, "http://a/c/c") == pattern("http://a/*")
}
