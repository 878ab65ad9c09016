// Checks that a version can be played along with its section's agreed notes.
import ./agreement { Agreement, each_sound_once }
import ./fingering { Unplayable, finger_anyhow }
import ./passage { Note, Passage, Ticks }
import ./section { Section }
import ./tuning { Tuning }

spec fn sounds_all(played: [Note], notes: [Note]) -> Bool {
  every note in notes {
    any other in played { other.sound == note.sound }
  }
}

spec fn is_used_in(agreed: [Agreement], tuning: Tuning) -> Bool {
  any agreement in agreed {
    tuning == agreement.first.tuning or tuning == agreement.second.tuning
  }
}

// `played` has every sound of both, in the version's tuning or that of an agreed reading.
spec fn plays_both(played: Passage, version: Passage, agreed: [Agreement]) -> Bool {
  sounds_all(played.notes, version.notes)
    and (every agreement in agreed { sounds_all(played.notes, agreement.first.notes) })
    and (played.tuning == version.tuning or is_used_in(agreed, played.tuning))
}

// A version, and the section that it was checked against. `together` shows that they fit.
pub type FittedVersion { section: Section, version: Passage, together: Passage }
  claim plays_both(@together, @version, @section.agreed_so_far())

// This is where the notes stop fitting in the version's own tuning.
pub data Clash { measure: Int }

// The search can take minutes in a contrived tuning, so it mustn't be run inside a change.
pub fn FittedVersion.new(section: Section, version: Passage) -> FittedVersion {
  claim if succeeds { result.version == version }

  agreed = section.agreed_so_far()
  if agreed.is_empty() { return FittedVersion { section, version, together: version } }

  notes = each_sound_once(version.notes + agreed.flat_map(each => copy each.first.notes))
  together = finger_anyhow(notes, version.tuning, version.length) catch Unplayable { note } {
    finger_in_any(notes, other_tunings(agreed, version.tuning), version.length)
      else fail Clash { measure: section.shape.measure_number(note) }
  }

  FittedVersion { section, version, together }
}

// Returns false, and changes nothing, if the section's agreed notes aren't those that were checked.
pub fn FittedVersion.submit_to(self, edit section: Section, player: Str) -> Bool {
  claim if result {
    plays_both(@together, @version, (old section).agreed_so_far())
  }

  claim if not result { section == old section }

  if not section.has_same_agreements(@section) { return false }
  section.submit(player, @version)
  true
}

fn other_tunings(agreed: [Agreement], own: Tuning) -> List<Tuning> {
  claim every tuning in result { is_used_in(agreed, tuning) }

  var tunings = List<Tuning>()
  for agreement in agreed {
    tunings.push_unique(agreement.first.tuning)
    tunings.push_unique(agreement.second.tuning)
  }

  tunings.filter(tuning => tuning != own)
}

fn finger_in_any(notes: [Note], tunings: [Tuning], length: Ticks) -> Passage? {
  claim if result is some(played) {
    tunings.has(played.tuning) and sounds_all(played.notes, notes)
  }

  for tuning in tunings {
    return finger_anyhow(notes, tuning, length) catch _ { continue }
  }

  none
}
