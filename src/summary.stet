// The message that ends a run.

// A count is none if its option wasn't given, and is then left out.
pub data Summary { sites: Int, feeds: Int?, curators: Int, problems: Int, blocked: Int? }

pub fn Summary.message(self) -> Text {
  var message: Text = "wrote {@sites.with_noun("site", "sites")}"
  if @feeds is some(count) { message.add(" and {count.with_noun("feed", "feeds")}") }
  message.add(" from {@curators.with_noun("curator", "curators")}")
  message.add(", with {@problems.with_noun("problem", "problems")}")
  if @blocked is some(count) {
    message.add(", and blocked {count.with_noun("site", "sites")}")
  }

  message
}

expect Summary { sites: 1, feeds: none, curators: 2, problems: 0, blocked: none }.message()
  == "wrote 1 site from 2 curators, with 0 problems"

expect Summary { sites: 1200, feeds: 0, curators: 1, problems: 1, blocked: 0 }.message()
  == "wrote 1,200 sites and 0 feeds from 1 curator, with 1 problem, and blocked 0 sites"
