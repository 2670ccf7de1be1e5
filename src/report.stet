// Words the verdict on each claim, and the paths that stand against it.
import time
import ./allergens { Concern, Mention, Presence }
import ./audit { Audit }
import ./findings { Finding, Kitchen, Place, Risk, risk }
import ./menu { MenuClaim }
import ./network { Link, Minute }

// Passes the report to `add` one claim at a time, and returns how many claims are unsupported.
pub fn write<E>(checked: Audit, add: fn([u8]) fails E) -> Int {
  var unsupported = 0
  for menu_claim in checked.claims {
    found = checked.kitchen.findings(menu_claim.plate, menu_claim.ruled_out)
    add(verdict_line(menu_claim, is_supported: found.is_empty()))
    for finding in found { add(finding_text(checked.kitchen, finding)) }
    if not found.is_empty() {
      unsupported += 1
      add("\n")
    }
  }

  for note in checked.notes { add("note: {note}\n") }
  total = checked.claims.size
  add("{total.with_noun("claim", "claims")}: {total - unsupported} supported, ")
  add("{unsupported} unsupported\n")
  unsupported
}

fn verdict_line(menu_claim: MenuClaim, is_supported: Bool) -> Text {
  verdict = if is_supported { "supported  " } else { "UNSUPPORTED" }
  wording = match menu_claim.promise {
    :free_of(allergen) => "free of {allergen.text}"
    :diet(name) => name.text
  }

  "{verdict} {menu_claim.dish.text}: {wording} ({menu_claim.citation})\n"
}

fn finding_text(kitchen: Kitchen, finding: Finding) -> Text {
  source = kitchen.places[finding.source]
  var text = "  {headline(finding)}\n"
  text.add("    {source_text(source, finding.concerns)} ({source.citation})\n")
  for link in finding.path {
    text.add("    -> {step_text(kitchen, link)} ({link.citation})\n")
  }

  text
}

// Says what the finding means on the plate.
fn headline(finding: Finding) -> Text {
  var parts = List<Text>()
  for kind in Risk.all {
    matching = finding.concerns.filter(concern => risk(concern.presence, finding.reach) == kind)
    if not matching.is_empty() { parts.push(risk_text(kind, allergen_names(matching))) }
  }

  parts.join("; ")
}

fn risk_text(kind: Risk, names: Str) -> Text {
  match kind {
    :contains => "contains {names}"
    :contains_if_substituted => "contains {names} if a substitute is used"
    :may_contain => "may contain {names}"
    :contact => "may contain {names} by contact"
    :unknown => if names.is_empty() { "unknown" } else { "unknown as to {names}" }
  }
}

fn allergen_names(concerns: [Concern]) -> Text {
  Set.of(concerns.filter_map(concern => concern.allergen)).keys().join(", ")
}

// Says what the records have about the start of a path.
fn source_text(source: Place, concerns: [Concern]) -> Text {
  match source.contents {
    :declared(mentions) => "{source.name} is declared: {label_text(mentions, concerns)}"
    :undeclared => "{source.name} has no declaration"
    :unrecorded => "{source.name} has no declaration and no recipe"
    :uncleaned => "{source.name} has no earlier cleaning on record"
    :recipe | :cleaned => panic("a recipe or clean equipment is never a finding's source")
  }
}

// Quotes the parts of a declaration that gave rise to these concerns.
fn label_text(mentions: [Mention], concerns: [Concern]) -> Text {
  doubted = Set.of(concerns.filter_map(concern => concern.allergen))
  relevant = mentions.filter(mention => mention.allergen.covers.any(name => doubted.has(name)))
  var parts = List<Text>()
  for presence, group in relevant.group_by(mention => mention.presence) {
    parts.push("{label_words(presence)} {group.map(mention => mention.allergen.name).join(", ")}")
  }

  parts.join("; ")
}

table label_words(presence: Presence) -> Str {
  :contains    => "contains"
  :may_contain => "may contain"
  :unknown     => "unknown"
}

fn step_text(kitchen: Kitchen, link: Link) -> Text {
  to = kitchen.places[link.to].name
  match link.passage {
    :ingredient => "goes into {to}"
    :alternative(original) => "may go into {to} in place of {kitchen.places[original].name}"
    :substitute => "may be used in place of {to}"
    :left_on(minute) => "may leave traces on {to} at {minute_text(minute)}"
    :picked_up(minute) => "may pass to {to} at {minute_text(minute)}"
  }
}

fn minute_text(minute: Minute) -> Text {
  moment = Moment.from_seconds(minute * 60)
  clock = time.time_of_day(moment)
  "{time.date(moment)} {clock.hour.zero_pad(2)}:{clock.minute.zero_pad(2)}"
}
