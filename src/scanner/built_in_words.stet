// The words that the scanner knows without their being listed. A bar parts the wordings of a list.
part of scanner

// "lt" is left out, since in a deck log it means local time.
const litre_names = "l|ltr|ltrs|litre|litres|liter|liters"
const cubic_metre_names = "m3|m³|m^3|cbm|cum|cu m|cubic metre|cubic metres|cubic meter|cubic meters"

const weight_names =
  "t|mt|m/t|m.t|ton|tons|tonne|tonnes|kg" + "|metric ton|metric tons|metric tonne|metric tonnes"

// A rate is a unit, and then either a link and a period, or one of the other endings.
const rate_links = "/|per|. /|. per"
const long_periods = "h|hr|hrs|hour|hours|m|min|mins|minute|minutes|d|day"
const long_endings = "h|hr|hour|hourly|ph|p/h|p.h|an hour|a minute|a day"

table Period | names: Str     | other_endings: Str {
  second     | "s|sec|second" | "a second"
  longer     | long_periods   | long_endings
}

const denials = "not|never|cannot|unable|failed|cancelled|canceled|aborted|postponed|will|shall"
  + "|should|would|if|plan|planned|planning|intend|intended|ordered|requested|scheduled|tomorrow"
  + "|correction|disregard|error|?|I'll|we'll|you'll|he'll|she'll|it'll|they'll"
  + "|must|might|could"

// These are denials too, with or without their apostrophes.
const contractions = "isn't|aren't|ain't|wasn't|weren't|hasn't|haven't|hadn't|don't|doesn't|didn't"
  + "|can't|couldn't|won't|wouldn't|shan't|shouldn't|mightn't|mustn't|needn't"

const qualifiers = "no|nil|de|un|start|started|starting|commence|commenced|commencing|began|level"
  + "|sounding|sounded|ullage|rob|remaining|remains|left|leaving|now|holds|contains|capacity|total"
  + "|until|each|both|per|twice|half|x|×|*|or|between|less|than|<|rate"
  + "|final|initial|content|contents|on board|onboard|aboard|target|so far|upto|till|max"

const port_and_starboard = "p|ps|port|portside|s|sb|ss|stb|stbd|starboard"
const side_words = word_set(port_and_starboard)
const sides = port_and_starboard + "|c|ctr|centre|center|fwd|forward|aft|upper|lower"

// These stand beside a quantity. "ty" is the end of "q'ty".
const abbreviation_words =
  word_set("qty|qnty|qtty|ty|quant|vol|amt|approx|apprx|appr|abt|ca|est|calc")

const abbreviated_qualifier = "max"

fn word_set(list: Str) -> Set<Text> { Set.of(list.split('|').map(word => Text(word))) }

// The wordings that the officer's lists can't give another meaning. Of two matches the earlier
// wins, so no wording here may have a later word that could begin an alias, as "in port" has.
// Weights are let off, since they leave an entry unresolved. A rate gives way to an alias.
fn built_in_terms() -> List<(Text, Term)> {
  var terms: List<(Text, Term)> = [
    ("from|fm|ex|out of", :token(:marker(:from))),
    ("to|into|>|→", :token(:marker(:to))),
    ("in", :token(:marker(:within))),
    ("via|through", :token(:marker(:via))),
    ("sea", :token(:sea)),
    ("overboard|overside", :token(:overboard)),
    (",|;|. |then", :token(:pause)),  // A point is a full stop only before a space.
    ("and|&|+|/", :token(:conjunction)),
    ("to correct|to adjust|to improve|to reduce|due to|prior to|according to", :token(:other)),
    ("the|tank|tk", :filler),
    (litre_names, :volume_unit(:litres)),
    (cubic_metre_names, :volume_unit(:cubic_metres)),
    (weight_names, :weight_unit),
  ]

  for unit in "{litre_names}|{cubic_metre_names}|{weight_names}".split('|') {
    for period in Period.all {
      rate = Term.rate_unit(period)
      for ending in period.other_endings.split('|') { terms.push(("{unit} {ending}", rate)) }
      for link in rate_links.split('|') {
        for name in period.names.split('|') { terms.push(("{unit} {link} {name}", rate)) }
      }
    }
  }

  terms
}

// The words below aren't searched for, so they never hide a listed wording that overlaps them.

// "May be" and "can be" are denials. If they were searched for, they'd hide a listed "Can" or "BE".
fn starts_two_word_denial(text: Str) -> Bool {
  text.starts_with("may be ") or text.starts_with("can be ")
}

fn is_shore_word(word: Str) -> Bool { word is "ashore" | "shore" | "barge" | "slop" | "slops" }

// Such a word may be put into a tank's name, or left out of it, and the same tank is meant.
fn is_padding(word: Str) -> Bool {
  word is "tank" | "tanks" | "tk" | "tks" | "ballast" | "water" | "on" | "the"
    or (words.is_sign(word) and word is not (">" | "→"))
}

const companion_words = word_set("at|hrs|lt|quantity|volume|amount|about|approximately")

// These may stand with a loose quantity, alone or as a pair.
fn is_companion(word: Str) -> Bool { companion_words.has(word) or abbreviation_words.has(word) }
fn are_companions(word: Str, next: Str) -> Bool { (word, next) is ("by", "gravity") | ("q", "ty") }

// Brackets, dashes and colons may link the parts of a series too, but the plain form has none.
fn is_link_word(word: Str) -> Bool { word is "and" | "," | ";" | "/" | "&" | "=" }

fn is_word_for_empty(word: Str) -> Bool { word is "empty" | "nil" }
fn is_depth_unit(word: Str) -> Bool { word is "m" | "cm" }
