// An editor's outline of a song: its distinct sections, and the order that they're played in.
import error
import format
import json { Json }
import ./section { Shape }

const max_played_measures = 1_000

const name_characters = ascii_set_where(c => c is 'a'..='z' | '0'..='9' | '-')

pub type SectionName = Text
  where 1 <= it.size <= 40 and it.bytes.all(c => name_characters.has(c)),
    "must be 1 to 40 lower-case letters, digits or hyphens"

pub data OutlinedSection { name: SectionName, shape: format.Flat<Shape> }

// A repeat is a name that comes up again in `order`.
pub data Outline { sections: List<OutlinedSection>, order: List<SectionName> }
pub Outline is Json

// Returns each section's shape, or fails with a 400 that says what's wrong with the outline.
pub fn Outline.checked_shapes(self) -> Map<Text, Shape> {
  error.check(not @order.is_empty(), "the order needs at least one section")

  var shapes = Map<Text, Shape>()
  played_names = Set.of(@order)
  for section in @sections {
    error.check(not shapes.has(section.name), "two sections have the same name")
    error.check(played_names.has(section.name), "every section has to be in the order")
    shapes[section.name] = section.shape.value
  }

  var played = 0
  for name in @order {
    shape =
      shapes.get(name) else fail error.bad_request("the order names a section that isn't listed")
    played += shape.measures
  }

  error.check(
    played <= max_played_measures,
    "a song has at most {max_played_measures} measures, counting repeats",
  )
  shapes
}
