// Says where in the instructor's files something was recorded.

// The file's name is shared, because every step of every path holds a citation.
pub data Citation { file: Frozen<Text>, line: Int }

pub Citation is Shown {
  fn text(self) -> Text { "{@file}:{@line}" }
}
