// Names each journey's file after its places, so that a later run replaces the earlier handout.
import unicode
import ./routes { Mode }
import ./station { Station }

// Two of these fit in the 255 bytes that file systems allow.
const max_bytes_per_place = 100

pub fn for_journeys(station: Station) -> List<Text> {
  // No handout overwrites another.
  claim result.size == station.journeys.size
  claim every i in 0..result.size {
    every j in 0..i { result[i] != result[j] }
  }

  // Nor does one overwrite a file whose name ends in anything but .svg.
  claim every name in result { is_svg(name) }

  var names = List<Text>()
  for journey in station.journeys {
    stem = stem_for(station.places[journey.from].name, station.places[journey.to].name)
    var name = "{stem}.svg", number = 1
    while names.has(name) {
      number += 1
      name = "{stem}_{number}.svg"
    }

    names.push(name)
  }

  names
}

// A handout's name has no other dot, so no two pages share a name, and none has a handout's.
pub fn for_page(handout: Str, mode: Mode, number: Int) -> Text {
  claim is_svg(result)

  route = if mode is :main { "main" } else { "step-free" }
  "{handout.trim_suffix(".svg")}.{route}-{number}.svg"
}

pub fn is_svg(name: Str) -> Bool { name.lower_ascii().ends_with(".svg") }

fn stem_for(from: Str, to: Str) -> Text {
  phrase = "{shortened(from)} to {shortened(to)}"
  unicode.split_where(phrase, is_separator).filter(word => not word.is_empty()).join("-")
}

fn shortened(name: Str) -> Text { unicode.name_key(name).first_bytes(max_bytes_per_place) }

fn is_separator(c: Char) -> Bool {
  c.is_space() or unicode.is_punctuation_or_symbol(c) or not unicode.is_printable(c)
}

expect for_page("a-to-b_2.svg", :step_free, 10) == "a-to-b_2.step-free-10.svg"
expect stem_for("a.svg", "b.main-1") == "a-svg-to-b-main-1"
expect stem_for("Café (North)", "Platform #1") == "café-north-to-platform-1"
expect stem_for("../..", "改札") == "to-改札"
expect stem_for("é".repeat(300), "x".repeat(300)).size == 204
