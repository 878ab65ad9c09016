// An editor's outline of a song: its distinct sections, and the order that they're played in.
import error
import format
import json { Json }
import ./section { MeasureNumber, Shape }

const max_played_measures = 1_000

const name_characters = ascii_set_where(c => c is 'a'..='z' | '0'..='9' | '-')

pub type SectionName = Text
  where 1 <= it.size <= 40 and it.bytes.all(c => name_characters.has(c)),
    "must be 1 to 40 lower-case letters, digits or hyphens"

pub data OutlinedSection { name: SectionName, shape: format.Flat<Shape> }

// An entry in a song's order, as in "chorus", or "chorus:6" for a short repeat.
pub data Entry { name: SectionName, stops_after: MeasureNumber? = none }

pub Entry is Shown {
  fn text(self) -> Text {
    if @stops_after is some(number) { "{@name}:{number}" } else { @name }
  }
}

pub Entry is FromText {
  misfit = "must be a section's name, alone or with a measure to stop after, as in chorus:6"

  fn read(text: Str) -> Entry? {
    (before, after) = text.cut(':')
    name = try SectionName.of(before)
    digits = after else return Entry { name }
    if digits.starts_with("0") { return none }
    Entry { name, stops_after: try MeasureNumber.of(try digits.to_u64()) }
  }
}

// A short repeat has to stop before its section's last measure.
pub fn Entry.fits(self, shape: Shape) -> Bool {
  if @stops_after is some(number) { number < shape.measures } else { true }
}

pub fn played_whole(order: [Entry]) -> Set<Text> {
  claim every name in result {
    any entry in order { entry.name == name and entry.stops_after is none }
  }

  Set.of(order.filter(entry => entry.stops_after is none).map(entry => Text(entry.name)))
}

// A repeat is a name that comes up again in `order`.
pub data Outline { sections: List<OutlinedSection>, order: List<Entry> }
pub Outline is Json

// Returns each section's shape, or fails with a 400 that says what's wrong with the outline.
pub fn Outline.checked_shapes(self) -> Map<Text, Shape> {
  claim if succeeds {
    every entry in @order {
      result.get(entry.name) is some(shape)
        and (entry.stops_after else 0) < shape.measures
        and any whole in @order { whole.name == entry.name and whole.stops_after is none }
    }
  }

  error.check(not @order.is_empty(), "the order needs at least one section")

  var shapes = Map<Text, Shape>()
  whole_names = played_whole(@order)
  for section in @sections {
    invariant every name, _ in shapes { whole_names.has(name) }

    error.check(not shapes.has(section.name), "two sections have the same name")
    error.check(whole_names.has(section.name), "every section has to be played whole in the order")
    shapes[section.name] = section.shape.value
  }

  var played = 0
  for entry in @order {
    shape = shapes.get(entry.name)
      else fail error.bad_request("the order names a section that isn't listed")
    error.check(entry.fits(shape), "a short repeat has to stop before its section's end")
    played += entry.stops_after else shape.measures
  }

  error.check(
    played <= max_played_measures,
    "a song has at most {max_played_measures} measures, counting repeats",
  )
  shapes
}
