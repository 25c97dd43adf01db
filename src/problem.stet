// Something that's wrong in one of the user's files.
pub data Problem { file: Text, line: Int? = none, message: Text }

pub Problem is Shown {
  fn text(self) -> Text {
    if @line is some(line) { "{@file}:{line}: {@message}" } else { "{@file}: {@message}" }
  }
}
