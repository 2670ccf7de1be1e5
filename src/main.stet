// menucheck FILE...
//
// Reads a kitchen's records, and reports which of its menu's claims they don't support.
import cli
import io
import printf
import ./audit { Audit, Missing }
import ./records { Mistake, Mistakes, Record }
import ./report

// Finds the menu claims that a kitchen's own records don't support.
//
// Exits with 0 if every claim is supported, 1 if any isn't, 2 if the records can't be checked, and
// 3 if the report couldn't be written.
data Options {
  files: Files,  // the records, divided among files in any way
}

type Files = List<cli.File> where it.size > 0

Options is cli.Cli { files as "FILE" }

table Outcome   | exit_code: u8 {
  all_supported | 0
  unsupported   | 1
  not_checked   | 2
  output_lost   | 3
}

fn read_audit(files: [cli.File]) -> Audit {
  // The records are joined only if every file was read, and no line in them was refused.
  claim if succeeds {
    records.parse.calls.size == files.size and records.parse_line never failed
  }

  claim if succeeds {
    last Audit.new returned checked and identical(checked, result)
  }

  var parsed = List<Record>(), mistakes = List<Mistake>()
  for file in files {
    invariant not mistakes.is_empty() or records.parse_line never failed

    text = io.read_text(file.path())
    records.parse(printf.replace_control_chars(file.text()), text, edit parsed, edit mistakes)
  }

  if not mistakes.is_empty() { fail Mistakes { all: mistakes } }
  Audit(parsed)
}

// Returns how many claims are unsupported.
fn print_report(checked: Audit) -> Int {
  claim if succeeds { result == report.unsupported_count(checked) }
  claim if succeeds {
    io.printed()
      == checked.claims.flat_map(each => report.verdict(checked.kitchen, each).text.bytes)
        + report.ending(checked, report.support(checked), result).bytes
  }

  var unsupported = 0
  io.with_stdout(add => unsupported = report.write(checked, add))
  unsupported
}

fn run(options: Options) -> Outcome {
  // There's a verdict only if the whole report was printed, and a pass only if it has claims and
  // they're all supported.
  claim (result is :all_supported | :unsupported) == print_report returned _
  claim before print_report(printed) {
    last read_audit returned checked and identical(checked, printed)
  }

  claim if result is :all_supported | :unsupported {
    any read_audit(_) returned checked {
      not checked.claims.is_empty()
        and (result == :all_supported)
          == every each in checked.claims { checked.kitchen.supports(each.plate, each.ruled_out) }
    }
  }

  checked = read_audit(options.files) catch e {
    match e {
      io.Error(error) => io.print_error("menucheck: {error.unquoted()}")
      Missing(missing) => io.print_error("menucheck: {missing.message}")
      Mistakes(mistakes) => for mistake in mistakes.all {
        io.print_error("{mistake.citation}: {mistake.message}")
      }
    }

    return :not_checked
  }

  unsupported = print_report(checked) catch e {
    io.print_error("menucheck: the report is incomplete: {e.unquoted()}")
    return :output_lost
  }

  if unsupported == 0 { :all_supported } else { :unsupported }
}

fn main() -> u8 {
  claim run called or cli.read<Options> failed _
  claim every run(_) returned outcome {
    result == match outcome {
      :all_supported => 0
      :unsupported => 1
      :not_checked => 2
      :output_lost => 3
    }
  }

  options = cli.read<Options>("menucheck") catch e { return cli.report(e) }
  run(options).exit_code
}
