// Misspells and damages the random kitchens' records.
import ../records
import ./generator { Batching, random_world }
import ./reports { report_on, verdicts }

test "no misspelled word makes a claim look supported" {
  set_time_limit(120s)
  batching = each(Batching.all)
  has_long_uses = each(false, true)
  for seed in 0..40 {
    world = random_world(u64(seed), batching, has_long_uses)
    as_meant = verdicts(report_on(world.lines.join("\n")))
    for index, line in world.lines {
      for word in line.split_in(ascii_set(" ,:;")) {
        if word.is_empty() { continue }

        // The word is misspelled wherever it's in that line.
        var lines = copy world.lines
        lines[index] = line.replace(word, "x{word}")
        report_text = report_on(lines.join("\n")) catch _ { continue }
        for at, is_supported in verdicts(report_text) { expect as_meant[at] or not is_supported }
      }
    }
  }
}

test "damaged records are checked or refused, and never crash the program" (
  seed: u64,
  batching: Batching,
  has_long_uses: Bool,
  position: u16,
  replacement: Char?,
) {
  var chars = random_world(seed, batching, has_long_uses).lines.join("\n").char_list()
  index = Int(position) % chars.size
  if replacement is some(char) { chars[index] = char } else { chars.truncate(index) }
  _ = report_on(chars.map(char => "{char}").join("")) catch e {
    if e is records.Mistakes(mistakes) { expect not mistakes.all.is_empty() }
    return
  }
}
