// Sends drawn songs to the real server, and compares what it serves with the notes that were sent.
import json { Json }
import random
import server/scenarios { Reply, TestClient }
import ./drawn_links { check_links }
import ./drawn_reach {
  can_reach_a_version, can_reach_shared_notes, measures_out_of_reach, measures_short_of_fingers,
}
import ./drawn_songs {
  DrawnSection, DrawnSong, Fingered, Guitar, Heard, Style, Take, draw_song, draw_strumming, guitars,
  heard_by_both, heard_by_either, heard_once, players, Turn, with_short_repeats,
}
import ./scenes { outlined_song, sign_up, with_server }
import ./staff_reader { Chord, chords_of, read_staves }

data Note { tick: Int, length: Int, pitch: Text, string: Int, fret: Int, bend: Int?, link: Text? }
data Measure { number: Int, notes: List<Note> }

data Section {
  name: Text,
  beats: Int,
  beat_unit: Int,
  stops_after: Int?,
  measures: List<Measure>,
  out_of_reach: List<Int>,
  links_dropped: List<Int>,
  too_many_fingers: List<Int>,
}

data Share { section: Text, player: Text, agreed_measures: List<Int>, picked_measures: List<Int> }
data Credits { requested_by: Text, outlined_by: Text, transcribers: List<Share> }
data Reading { measure: Int, tuning: Text, notes: List<Note> }
data Claimed is Json { agreed: List<Reading> }
data Tablature is Json { tuning: Text, sections: List<Section>, credits: Credits }

test "a song is served with the notes that were agreed, and credits those who sent them" (seed: u32)
    with scenarios {
  set_time_limit(120s)
  with_server(() => {
    var rng = random.new(seed)
    clients = Map.of(players, name => (name, sign_up(name)))
    for style in [Style.plain, :plain, :plain, :solo, :solo] {
      song = with_short_repeats(edit rng, draw_song(edit rng, style))
      path = "{send(song, clients)}/tablature"
      reader = clients.get("ann") else panic("Ann didn't sign up")
      var within_reach = List<Guitar>()
      for guitar in guitars {
        reply = reader.get("{path}?tuning={guitar.tuning.percent_encode()}")
        check_reply(reply, song, [guitar].filter(each => song.fits(each)))
        if not song.fits(guitar) {
          check_obstacle(reply.text_at("message"), song, guitar)
        } else if json.decode<Tablature>(reply.body).sections
            .all(each => each.out_of_reach.is_empty()) {
          within_reach.push(guitar)
        }
      }

      var usable = guitars.filter(each => song.fits_with_doublings(each))
      if song.commonest_of(usable).is_empty() { usable = guitars.filter(each => song.fits(each)) }

      var allowed = song.commonest_of(usable.filter(each => within_reach.has(each)))
      if allowed.is_empty() { allowed = song.commonest_of(usable) }
      check_reply(reader.get(path), song, allowed)
    }
  })
}

test "the text has the same strings, frets and credits as the JSON, in the same order" (seed: u32)
    with scenarios {
  set_time_limit(120s)
  style = each(Style.all)
  with_server(() => {
    var rng = random.new(seed)
    clients = Map.of(players, name => (name, sign_up(name)))
    song = with_short_repeats(edit rng, draw_song(edit rng, style))
    path = "{send(song, clients)}/tablature"
    reader = clients.get("ann") else panic("Ann didn't sign up")
    for query in [Text("")] + guitars.map(guitar => "?tuning={guitar.tuning.percent_encode()}") {
      (as_json, as_text) = (reader.get(path + query), reader.get("{path}.txt{query}"))
      expect as_text.status() == as_json.status()
      if as_json.status() == 200 {
        check_text(as_text.body, json.decode<Tablature>(as_json.body))
      } else {
        expect as_text.body == as_json.body
      }
    }
  })
}

// The other songs seldom have five notes at once.
test "a strummed song is served with exact warnings, in every tuning" (seed: u32) with scenarios {
  set_time_limit(120s)
  with_server(() => {
    var rng = random.new(seed)
    clients = Map.of(["ann", "bo"], name => (Text(name), sign_up(name)))
    song = with_short_repeats(edit rng, draw_strumming(edit rng))
    path = "{send(song, clients)}/tablature"
    reader = clients.get("ann") else panic("Ann didn't sign up")
    for guitar in guitars.filter(each => song.fits(each)) {
      query = "?tuning={guitar.tuning.percent_encode()}"
      reply = reader.get(path + query)
      check_reply(reply, song, [guitar])
      check_text(reader.get("{path}.txt{query}").body, json.decode<Tablature>(reply.body))
    }
  })
}

// Returns the song's path. Just the versions that clash are refused, and after each of the others,
// just the measures that no two players match are open.
fn send(song: DrawnSong, clients: Map<Text, TestClient>) -> Text {
  path = outlined_song(song.outline_json())
  for section in song.sections {
    for turn, version in section.versions {
      client = clients.get(version[0].player) else panic("a player didn't sign up")
      expect client.get("{path}/tablature").text_at("error") == "incomplete"
      claimed = client.post("{path}/sections/{section.name}/claim", "")
      expect claimed.status() == 201
      check_agreed(json.decode<Claimed>(claimed.body), section, version)

      versions = "{path}/sections/{section.name}/versions"
      for clash in section.clashes.filter(each => each.turn == turn) {
        refused = client.post(versions, section.version_json(clash.version))
        expect refused.status() == 409 and refused.text_at("error") == "clashes_with_agreed"
        expect refused.text_at("message").starts_with("measure {clash.measure} ")
      }

      reply = client.post(versions, section.version_json(version))
      still_open = section.versions.get(turn + 1).map(next => next.map(sent => sent.number)) else []
      expect reply.json_at("open_measures") == json.encode(still_open)
    }
  }

  path
}

// A player is shown the earlier take of each measure that they don't have to send.
fn check_agreed(claimed: Claimed, section: DrawnSection, version: [Take]) {
  shown = claimed.agreed
  earlier = section.agreed
    .map(takes => takes[0])
    .filter(first => not version.any(sent => sent.number == first.number))
  expect shown.size == earlier.size
  for at, first in earlier {
    expect (shown[at].measure, shown[at].tuning) == (first.number, first.guitar.tuning)
    start = (first.number - 1) * section.bar()
    expect Set.of(shown[at].notes.map(note => note.played_on(first.guitar, start)))
      == Set.of(first.notes)
  }
}

fn DrawnSong.fits(self, guitar: Guitar) -> Bool {
  @sections.all(section => guitar.can_play(section.agreed.flat_map(takes => heard_once(takes))))
}

fn DrawnSong.fits_with_doublings(self, guitar: Guitar) -> Bool {
  @sections.all(section => guitar.can_play(section.agreed.flat_map(takes => heard_by_both(takes))))
}

// Returns those that the most agreed readings use, or none if no agreed reading uses any.
fn DrawnSong.commonest_of(self, choices: [Guitar]) -> List<Guitar> {
  takes = @sections.flat_map(section => section.agreed.flat_map(pair => copy pair[..]))
  used = takes.map(each => each.guitar).filter(guitar => choices.has(guitar))
  most = used.map(guitar => used.count(each => each == guitar)).max()
  used.filter(guitar => most == used.count(each => each == guitar))
}

// The song has to be served for one of these guitars, or refused if there are none.
fn check_reply(reply: Reply, song: DrawnSong, allowed: [Guitar]) {
  if allowed.is_empty() {
    expect reply.status() == 409 and reply.text_at("error") == "unplayable"
    return
  }

  expect reply.status() == 200
  tab = json.decode<Tablature>(reply.body)
  guitar = allowed.first_where(each => each.tuning == tab.tuning) else panic("the wrong tuning")
  expect tab.sections.size == song.order.size
  for at, turn in song.order {
    first_time = song.order.find(Turn { index: turn.index }) else panic("a section is never whole")
    whole = tab.sections[first_time]
    if turn.stops_after is some(last) {
      expect tab.sections[at] == whole.stopped_after(last)
    } else {
      expect tab.sections[at] == whole and whole.stops_after is none
      check_section(whole, song.sections[turn.index], guitar, tab.credits)
    }
  }

  check_strings(tab)
  check_credits(tab.credits, song)
}

// What a short repeat has of this whole section.
fn Section.stopped_after(self, last: Int) -> Section {
  var measures = copy @measures[..last]
  for edit measure in measures {
    ticks_left = (last - measure.number + 1) * 1920 * @beats / @beat_unit
    for edit note in measure.notes { note.length = min(note.length, ticks_left - note.tick) }
  }

  Section {
    ..self,
    stops_after: last,
    measures,
    out_of_reach: @out_of_reach.filter(number => number <= last),
    links_dropped: @links_dropped.filter(number => number <= last),
    too_many_fingers: @too_many_fingers.filter(number => number <= last),
  }
}

// The guitar can't get through the measure that's named, which hasn't been played before.
fn check_obstacle(message: Str, song: DrawnSong, guitar: Guitar) {
  var number = message.words().get(1)?.to_int() else panic("no measure is named")
  var played = Set<(Int, Int)>()
  for turn in song.order {
    agreed = song.sections[turn.index].agreed
    length = turn.stops_after else agreed.size
    if number <= length {
      expect not played.has((turn.index, number))
      expect not guitar.can_play(agreed[..number].flat_map(takes => heard_once(takes)))
      return
    }

    for measure in 1..=length { _ = played.add((turn.index, measure)) }
    number -= length
  }

  panic("the song has no such measure")
}

const note_names = ["C", "C#", "D", "D#", "E", "F", "F#", "G", "G#", "A", "A#", "B"]

// What a player of this guitar would sound, going by the string and the fret.
fn Note.played_on(self, guitar: Guitar, measure_start: Int) -> Fingered {
  (start, pitch) = (measure_start + @tick, guitar.open[@string - 1] + @fret)
  expect 0 <= @fret <= 24 and @pitch == "{note_names[pitch % 12]}{pitch / 12 - 1}"
  expect @bend is none or (@bend != 0 and @fret > 0)
  heard = Heard { start, end: start + @length, pitch, bend: @bend else 0 }
  Fingered { heard, string: @string, fret: @fret, link: @link }
}

fn check_section(served: Section, drawn: DrawnSection, guitar: Guitar, credits: Credits) {
  expect (served.name, served.beats, served.beat_unit) == (drawn.name, drawn.beats, drawn.beat_unit)
  expect served.measures.size == drawn.agreed.size

  var played = List<Fingered>(), picked = List<Take>()
  for index, measure in served.measures {
    notes = measure.notes.map(note => note.played_on(guitar, index * drawn.bar()))
    [source] = drawn.agreed[index].filter(each => credits.picked(drawn.name, each))
      else panic("a measure isn't credited to one of its players")
    expect measure.number == index + 1 and measure.notes.all(note => 0 <= note.tick < drawn.bar())
    played.append(notes)
    picked.push(source)
  }

  check_links(played, served.links_dropped, picked, drawn, guitar)

  // The warnings are exact, and there are none if the section could have done without.
  expect served.too_many_fingers == measures_short_of_fingers(played, drawn.bar())
  expect served.out_of_reach == measures_out_of_reach(drawn, played)
  if can_reach_a_version(guitar, drawn) or can_reach_shared_notes(guitar, drawn) {
    expect served.out_of_reach.is_empty()
  }

  // A doubling that both players had is only left out if the guitar is short of strings, and one
  // player's also if that brings the section within reach.
  heard = played.map(note => note.heard).sorted()
  if not guitar.can_play(drawn.agreed.flat_map(takes => heard_by_both(takes))) {
    expect heard == drawn.agreed.flat_map(takes => heard_once(takes))
  } else if heard != picked.flat_map(each => each.heard()) {
    expect heard == drawn.agreed.flat_map(takes => heard_by_both(takes))
    expect not can_reach_a_version(guitar, drawn)
    expect served.out_of_reach.is_empty()
      or not guitar.can_play(drawn.agreed.flat_map(takes => heard_by_either(takes)))
  }

  // One player's version for this very guitar is left as they wrote it, if that's within reach.
  written = picked.flat_map(each => copy each.notes)
  if picked.all(each => each.player == picked[0].player and each.guitar == guitar)
      and measures_out_of_reach(drawn, written).is_empty() {
    expect Set.of(played) == Set.of(written)
  }
}

fn Credits.picked(self, section: Str, sent: Take) -> Bool {
  @transcribers.any(
    share => share.section == section
      and share.player == sent.player
      and share.picked_measures.has(sent.number)
  )
}

// No string has two notes at once, even over a bar line or the end of a section.
fn check_strings(tab: Tablature) {
  var free_at = Map<Int, Int>(), measure_start = 0
  for section in tab.sections {
    for measure in section.measures {
      for note in measure.notes.sorted_by(note => note.tick) {
        expect (free_at.get(note.string) else 0) <= measure_start + note.tick
        free_at[note.string] = measure_start + note.tick + note.length
      }

      measure_start += 1920 * section.beats / section.beat_unit
    }
  }
}

fn check_credits(credits: Credits, song: DrawnSong) {
  var earned = List<(Text, Text, List<Int>)>()
  for section in song.sections {
    takes = section.agreed.flat_map(pair => copy pair[..])
    for player, own in takes.group_by(each => each.player) {
      earned.push((section.name, player, own.map(each => each.number)))
    }
  }

  shares = credits.transcribers
  expect shares.map(share => (share.section, share.player, share.agreed_measures)).sorted()
    == earned.sorted()
  expect shares.all(share => share.picked_measures.all(number => share.agreed_measures.has(number)))
}

// Returns each measure's chords, as the text has to show them.
fn Section.chords(self) -> List<List<Chord>> {
  var measures = List<List<Chord>>(), last_fret = [0; 9]
  for measure in @measures {
    var notes = List<(Int, Int, Text)>()
    for note in measure.notes.sorted_by(note => note.tick) {
      mark = match note.link else "" {
        "hammer" => "h"
        "pull" => "p"
        "slide" => if note.fret > last_fret[note.string] { "/" } else { `\` }
        else => ""
      }

      bend = note.bend.map(rise => "b{note.fret + rise}") else ""
      notes.push((note.tick, note.string, "{mark}{note.fret}{bend}"))
      last_fret[note.string] = note.fret
    }

    measures.push(chords_of(notes))
  }

  measures
}

fn check_text(page: Str, tab: Tablature) {
  (music, thanks) = page.cut_text("Requested by admin\nOutlined by admin\n")
  blocks = music.split('[').list()
  expect blocks[0] == "Greensleeves - Traditional\nTuning: {tab.tuning}\n\n"
  expect blocks.size == 1 + tab.sections.size
  for at, section in tab.sections {
    var warning = section.stops_after.map(last => " (stops after measure {last})") else ""
    for (label, numbers) in [
      ("measures out of reach", section.out_of_reach),
      ("links dropped", section.links_dropped),
      ("too many fingers", section.too_many_fingers),
    ] {
      if numbers.is_empty() { continue }
      warning.add(" ({label}: {numbers.map(number => "{number}").join(", ")})")
    }

    staves = blocks[at + 1].strip_prefix(
      "{section.name}] {section.beats}/{section.beat_unit}{warning}\n"
    ) else panic("a section has the wrong heading")
    expect read_staves(staves, tab.tuning) == section.chords()
  }

  var lines = ""
  for section, shares in tab.credits.transcribers.group_by(share => share.section) {
    lines.add("[{section}] transcribed by {shares.map(share => share.player).join(", ")}\n")
  }

  expect thanks == lines
}
