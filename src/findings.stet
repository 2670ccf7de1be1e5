// Decides whether a kitchen's records support a claim about a dish.
import ./allergens { Concern, Mention, Presence }
import ./citations { Citation }
import ./network { Link, Network, Reach }

// What's known about a place itself, before anything is carried to it.
pub type Contents =
  | declared(List<Mention>)
  | undeclared  // a product with no declaration
  | unrecorded  // a food that's named, but is neither a product nor a recipe
  | recipe
  | cleaned    // equipment, from one cleaning to the next
  | uncleaned  // equipment, before its first recorded cleaning

pub data Place { name: Text, contents: Contents, citation: Citation }

pub data Kitchen { places: List<Place>, network: Network }
  where places.size == network.links_into.size

// `path` leads from the place `source` to the plate, and needs no less than `reach`.
pub data Finding { source: Size, concerns: List<Concern>, reach: Reach, path: List<Link> }

// What a concern at the source means on the plate.
pub type Risk = contains | contains_if_substituted | may_contain | contact | unknown

pub table risk(presence: Presence, reach: Reach) -> Risk {
  :contains                 | :ingredients => :contains
  :contains                 | :substitutes => :contains_if_substituted
  :contains or :may_contain | :contact     => :contact
  :may_contain              | _            => :may_contain
  :unknown                  | _            => :unknown
}

// Neither a supplier's "may contain" nor contact ever becomes "contains", and the reverse.
claim every presence: Presence {
  every reach: Reach {
    (risk(presence, reach) is :contains | :contains_if_substituted)
      == (presence == :contains and reach != :contact)
  }
}

// What's unknown never passes for a supplier's word, and no substitute or equipment is blamed for
// what's in the dish without it.
claim every presence: Presence {
  every reach: Reach {
    (risk(presence, reach) == :unknown) == (presence == :unknown)
      and (risk(presence, reach) == :contact) == (presence != :unknown and reach == :contact)
      and (risk(presence, reach) == :contains) == (presence == :contains and reach == :ingredients)
  }
}

pub spec fn is_known_free(contents: Contents, ruled_out: Set<Text>) -> Bool {
  contents is :recipe | :cleaned
    or (contents is :declared(mentions)
      and every mention in mentions { not allergens.overlaps(mention.allergen, ruled_out) })
}

fn Contents.concerns(self, ruled_out: Set<Text>) -> List<Concern> {
  claim result.is_empty() == is_known_free(self, ruled_out)
  claim if self is :declared(mentions) {
    result == allergens.concerns(mentions, ruled_out)
  } else {
    every concern in result { concern.presence == :unknown }
  }

  match self {
    :declared(mentions) => allergens.concerns(mentions, ruled_out)
    :undeclared | :unrecorded | :uncleaned => [Concern { presence: :unknown, allergen: none }]
    :recipe | :cleaned => []
  }
}

// All that can reach the plate, in any way, is known to be free of what's ruled out.
pub spec fn Kitchen.supports(self, plate: Size, ruled_out: Set<Text>) -> Bool {
  opaque
  every source, place in @places {
    every path: List<Link> {
      if @network.is_path(path, source, plate, :contact) {
        is_known_free(place.contents, ruled_out)
      }
    }
  }
}

// Returns a finding for each source that stands against the claim, the most direct first. The claim
// is supported if there are none.
pub fn Kitchen.findings(self, plate: Size, ruled_out: Set<Text>) -> List<Finding> {
  require plate < @places.size

  // Whatever isn't known to be free is reported, if it can reach the plate in any way.
  claim every source, place in @places {
    every path: List<Link> {
      if @network.is_path(path, source, plate, :contact)
          and not is_known_free(place.contents, ruled_out) {
        any finding in result { finding.source == source }
      }
    }
  }

  claim every finding in result { @is_sound(finding, plate, ruled_out) }
  claim result.is_empty() == @supports(plate, ruled_out)

  is_suspect = @places.map(place => not place.contents.concerns(ruled_out).is_empty())
  as_written = @network.paths_to(plate, :ingredients, is_suspect)
  with_substitutes = @network.paths_to(plate, :substitutes, is_suspect)
  with_contact = @network.paths_to(plate, :contact, is_suspect)

  var findings = List<Finding>()
  for source, path in with_contact {
    concerns = @places[source].contents.concerns(ruled_out)
    findings.push(
      if as_written.get(source) is some(direct) {
        Finding { source, concerns, reach: :ingredients, path: direct }
      } else if with_substitutes.get(source) is some(substituted) {
        Finding { source, concerns, reach: :substitutes, path: substituted }
      } else {
        Finding { source, concerns, reach: :contact, path }
      }
    )
  }

  findings.sorted_by(finding => Int(finding.reach))
}

// The finding has a real cause and a real path, and no more direct kind of path was passed over,
// nor a shorter one of its own kind.
pub spec fn Kitchen.is_sound(self, finding: Finding, plate: Size, ruled_out: Set<Text>) -> Bool {
  finding.source < @places.size
    and not is_known_free(@places[finding.source].contents, ruled_out)
    and finding.concerns == @places[finding.source].contents.concerns(ruled_out)
    and @network.is_path(finding.path, finding.source, plate, finding.reach)
    and every path: List<Link> {
      (finding.path.size <= path.size
          or not @network.is_path(path, finding.source, plate, finding.reach))
        and (finding.reach == :ingredients
          or not @network.is_path(path, finding.source, plate, :ingredients))
        and (finding.reach != :contact
          or not @network.is_path(path, finding.source, plate, :substitutes))
    }
}
