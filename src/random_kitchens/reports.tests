// Gets the program's report on some records, and reads it back.
import ../audit { Audit }
import ../records { Mistake, Record }
import ../report { write }

pub fn report_on(text: Str) -> Text {
  var parsed = List<Record>(), mistakes = List<Mistake>(), output = List<u8>()
  records.parse("k", text, edit parsed, edit mistakes)
  if not mistakes.is_empty() { fail records.Mistakes { all: mistakes } }
  _ = write(Audit(parsed), piece => output.extend(piece))
  output.into_text() else panic("a report is text")
}

pub fn lines_with(report_text: Str, words: Str) -> List<Text> {
  report_text.lines().filter(line => line.contains(words)).map(line => copy line)
}

pub fn is_verdict(line: Str) -> Bool {
  line.starts_with("supported") or line.starts_with("UNSUPPORTED")
}

// A headline says what one path means on the plate. The path's own lines are indented further.
pub fn is_headline(line: Str) -> Bool { line.starts_with("  ") and not line.starts_with("    ") }

// Returns whether each claim is supported, in the menu's order.
pub fn verdicts(report_text: Str) -> List<Bool> {
  report_text.lines().filter(line => is_verdict(line)).map(line => line.starts_with("supported"))
}

// Reads a report back into the lines that `expected` returns.
pub fn summary(report_text: Str) -> List<Text> {
  var lines = List<Text>(), subject = ""
  printed = report_text.lines()
  for index, line in printed {
    if is_verdict(line) {
      (verdict, rest) = line.cut(' ')
      subject = (rest else "").cut('(').0.trim()
      lines.push("{subject} is {verdict}")
    } else if is_headline(line) {
      lines.push("{subject}, {printed[index + 1].trim().cut(' ').0} {line.trim()}")
    }
  }

  lines.sorted()
}

// Returns each claim with each source that stands against it.
pub fn found_sources(lines: [Text]) -> Set<Text> {
  reasons = summary(report_on(lines.join("\n"))).filter_map(line => {
    (subject, reason) = line.cut(',')
    "{subject}, {(try reason).trim().cut(' ').0}"
  })

  Set.of(reasons)
}

// A line of the report, without its citation, and the record that it cites.
pub data Cited { words: Text, record: Text }

pub fn cited(lines: [Text], printed: Str) -> Cited {
  (words, number) = printed.trim().trim_prefix("-> ").trim_suffix(")").cut_text(" (k:")
  line = (number else "").to_int() else panic("no citation in: {printed}")
  Cited { words, record: lines[line - 1] }
}
