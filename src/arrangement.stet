// One way to play an agreed section: a mix of its readings, fingered in the joined song's tuning.
import ./agreed_section { AgreedSection }
import ./agreement { Agreement, Reading, sound_alike }
import ./dropped_links { has_only_picked_links }
import ./effort { Effort }
import ./fingering { refinger }
import ./linking { with_links }
import ./movement { HandPath, path_of_section }
import ./out_of_reach { measures_out_of_reach, lists_out_of_reach }
import ./passage { Note, Passage }
import ./stretches { Trust, Writers }
import ./tuning { Tuning }

// These notes sound everything that was agreed, at the agreed time, and nothing else.
pub spec fn is_faithful(notes: [Note], measures: [Agreement]) -> Bool {
  (every note in notes {
    any measure in measures {
      any agreed in measure.first.notes { note.sound == agreed.sound }
    }
  })
    and (every measure in measures {
      every agreed in measure.first.notes {
        any note in notes { note.sound == agreed.sound }
      }
    })
}

// `players` says whose reading each measure came from. Candidates are picked by the hand's `path`,
// by the measures that are `out_of_reach`, and by whether a slip had to be refingered.
pub data Arrangement {
  passage: Passage,
  players: List<Text>,
  path: HandPath,
  out_of_reach: List<Int>,
  had_slip: Bool,
}

pub spec fn Arrangement.plays(self, section: AgreedSection, tuning: Tuning) -> Bool {
  @passage.tuning == tuning
    and @passage.length == section.shape.ticks()
    and is_faithful(@passage.notes, section.measures)
    and lists_out_of_reach(@out_of_reach, @passage.notes, section)
    and has_only_picked_links(@passage.notes, @players, section)
}

pub fn Arrangement.is_within_reach(self) -> Bool { @out_of_reach.is_empty() }

// There's a reading of each measure, with the sounds that were agreed for it, and only notes that
// its player wrote.
pub spec fn is_mix_of(mix: [Reading], measures: [Agreement]) -> Bool {
  mix.size == measures.size and every i in 0..measures.size {
    sound_alike(mix[i].notes, measures[i].first.notes)
      and measures[i].reading_by(mix[i].player) is some(own)
      and every note in mix[i].notes { own.notes.has(note) }
  }
}

// These notes have just the readings' sounds, and no link that the readings lack.
spec fn is_fingering_of(notes: [Note], mix: [Reading]) -> Bool {
  (every note in notes {
    any reading in mix {
      any written in reading.notes {
        note.sound == written.sound and (note.link is none or note.link == written.link)
      }
    }
  })
    and (every reading in mix {
      every written in reading.notes {
        any note in notes { note.sound == written.sound }
      }
    })
}

proof fn plays_agreed_notes(
  notes: [Note],
  mix: [Reading],
  players: [Text],
  section: AgreedSection,
) {
  require is_mix_of(mix, section.measures), is_fingering_of(notes, mix)
  require players == mix.map(reading => reading.player)

  claim is_faithful(notes, section.measures)
  claim has_only_picked_links(notes, players, section)
}

pub fn arrange(
  section: AgreedSection,
  mix: [Reading],
  tuning: Tuning,
  effort: Effort,
) -> Arrangement {
  proved require is_mix_of(mix, section.measures)
  claim if succeeds { result.plays(section, tuning) }

  written = mix.flat_map(reading => copy reading.notes)
  players = mix.map(reading => reading.player)
  writers = Writers { section, players }

  // Refingering a slip may be slow, so a quick join takes each player at their word.
  trust: Trust = if effort == :quick { :one_player(writers) } else { :two_players(writers) }
  plain = refinger(written, trust, tuning, section.shape.ticks())
  passage = with_links(written, trust, plain, effort)
  proof plays_agreed_notes(passage.notes, mix, players, section)
  Arrangement {
    passage,
    players,
    path: path_of_section(passage.notes, section.shape, players),
    out_of_reach: measures_out_of_reach(passage.notes, section),
    had_slip: trust is :two_players(_) and writers.has_slip(written),
  }
}
