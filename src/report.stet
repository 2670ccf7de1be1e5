// Words the verdict on each claim, and the paths that stand against it.
import ./allergens { Concern, Mention, Presence }
import ./audit { Audit }
import ./findings { Finding, Kitchen, Place, Risk, risk }
import ./menu { MenuClaim }
import ./minutes { Period, clock_of, date_of }
import ./network { Link }
import ./notes

pub spec fn unsupported_count(checked: Audit) -> Int {
  checked.claims.count(each => not checked.kitchen.supports(each.plate, each.ruled_out))
}

// Whether each claim is supported, in the menu's order.
pub spec fn support(checked: Audit) -> List<Bool> {
  checked.claims.map(each => checked.kitchen.supports(each.plate, each.ruled_out))
}

// Passes the report to `add` one claim at a time, and returns how many claims are unsupported.
pub fn write<E>(checked: Audit, add: fn([u8]) fails E) -> Int {
  claim if succeeds { result == unsupported_count(checked) }

  var is_supported = List<Bool>()
  for menu_claim in checked.claims {
    judged = verdict(checked.kitchen, menu_claim)
    add(judged.text)
    is_supported.push(judged.is_supported)
  }

  unsupported = is_supported.count(each => not each)
  add(ending(checked, is_supported, unsupported))
  unsupported
}

// `text` has the claim's own line, and then each path that stands against it.
pub data Verdict { is_supported: Bool, text: Text }

pub fn verdict(kitchen: Kitchen, menu_claim: MenuClaim) -> Verdict {
  claim result.is_supported == kitchen.supports(menu_claim.plate, menu_claim.ruled_out)
  claim result.text.starts_with(if result.is_supported { "supported " } else { "UNSUPPORTED " })

  found = kitchen.findings(menu_claim.plate, menu_claim.ruled_out)
  is_supported = found.is_empty()
  var paths = ""
  for finding in found { paths.add(finding_text(kitchen, finding)) }
  if not is_supported { paths.add("\n") }
  Verdict { is_supported, text: verdict_line(menu_claim, is_supported) + paths }
}

// Returns the notes and the totals. `is_supported` has the verdict on each claim.
pub fn ending(checked: Audit, is_supported: [Bool], unsupported: Int) -> Text {
  claim result.ends_with(
    ": {checked.claims.size - unsupported} supported, {unsupported} unsupported\n"
  )

  noted = notes.all(checked, is_supported).map(note => "note: {note}\n").join("")
  total = checked.claims.size
  "{noted}{total.with_noun("claim", "claims")}"
    + ": {total - unsupported} supported, {unsupported} unsupported\n"
}

fn verdict_line(menu_claim: MenuClaim, is_supported: Bool) -> Text {
  word = if is_supported { "supported  " } else { "UNSUPPORTED" }
  wording = match menu_claim.promise {
    :free_of(allergen) => "free of {allergen.text}"
    :diet(name) => name.text
  }

  "{word} {menu_claim.dish.text}: {wording} ({menu_claim.citation})\n"
}

fn finding_text(kitchen: Kitchen, finding: Finding) -> Text {
  source = kitchen.places[finding.source]
  var text = "  {headline(finding)}\n"
  text.add("    {source_text(source, finding.concerns)} ({source.citation})\n")
  for link in finding.path {
    text.add("    -> {step_text(kitchen, link)} ({link.citation})\n")
  }

  text
}

// Says what the finding means on the plate.
fn headline(finding: Finding) -> Text {
  var parts = List<Text>()
  for kind in Risk.all {
    matching = finding.concerns.filter(concern => risk(concern.presence, finding.reach) == kind)
    if not matching.is_empty() { parts.push(risk_text(kind, allergen_names(matching))) }
  }

  parts.join("; ")
}

fn risk_text(kind: Risk, names: Str) -> Text {
  match kind {
    :contains => "contains {names}"
    :contains_if_substituted => "contains {names} if a substitute is used"
    :may_contain => "may contain {names}"
    :contact => "may contain {names} by contact"
    :unknown => if names.is_empty() { "unknown" } else { "unknown as to {names}" }
  }
}

fn allergen_names(concerns: [Concern]) -> Text {
  Set.of(concerns.filter_map(concern => concern.allergen)).keys().join(", ")
}

// Says what the records have about the start of a path.
fn source_text(source: Place, concerns: [Concern]) -> Text {
  match source.contents {
    :declared(mentions) => "{source.name} is declared: {label_text(mentions, concerns)}"
    :undeclared => "{source.name} has no declaration"
    :unrecorded => "{source.name} has no declaration and no recipe"
    :uncleaned => "{source.name} has no earlier cleaning on record"
    :recipe | :cleaned => panic("a recipe or clean equipment is never a finding's source")
  }
}

// Quotes the parts of a declaration that gave rise to these concerns.
fn label_text(mentions: [Mention], concerns: [Concern]) -> Text {
  doubted = Set.of(concerns.filter_map(concern => concern.allergen))
  relevant = mentions.filter(mention => mention.allergen.covers.any(name => doubted.has(name)))
  var parts = List<Text>()
  for presence, group in relevant.group_by(mention => mention.presence) {
    parts.push("{label_words(presence)} {group.map(mention => mention.allergen.name).join(", ")}")
  }

  parts.join("; ")
}

table label_words(presence: Presence) -> Str {
  :contains    => "contains"
  :may_contain => "may contain"
  :unknown     => "unknown"
}

fn step_text(kitchen: Kitchen, link: Link) -> Text {
  to = kitchen.places[link.to].name
  words = match link.passage {
    :ingredient(_) => "goes into {to}"
    :alternative(original, _) => "may go into {to} in place of {kitchen.places[original].name}"
    :substitute => "may be used in place of {to}"
    :left_on(_) => "may leave traces on {to}"
    :picked_up(_) => "may pass to {to}"
  }

  if link.time() is some(period) { "{words} {period_text(period)}" } else { words }
}

fn period_text(period: Period) -> Text {
  (start_date, start_clock) = (date_of(period.start), clock_of(period.start))
  if period.start == period.end { return "at {start_date} {start_clock}" }

  (end_date, end_clock) = (date_of(period.end), clock_of(period.end))
  end = if end_date == start_date { end_clock } else { "{end_date} {end_clock}" }
  "between {start_date} {start_clock} and {end}"
}
