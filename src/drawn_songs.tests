// Draws whole songs at random, along with what their players send and what the rules make of that.
// It uses none of the service's code, so that it can't share a mistake with it.
import random { Rng }
import ./bodies { Measure, Note, Section, outline_of, version_of }
import ./named_tunings { capo_2, drop_d, open_g, seven_strings, standard }

// `open` has MIDI numbers, with string 1 first.
pub data Guitar { tuning: Text, open: List<Int> }

pub const guitars: List<Guitar> = [
  Guitar { tuning: standard, open: [64, 59, 55, 50, 45, 40] },
  Guitar { tuning: drop_d, open: [64, 59, 55, 50, 45, 38] },
  Guitar { tuning: open_g, open: [62, 59, 55, 50, 43, 38] },
  Guitar { tuning: capo_2, open: [66, 61, 57, 52, 47, 42] },
  Guitar { tuning: seven_strings, open: [64, 59, 55, 50, 45, 40, 35] },
  Guitar { tuning: "C2 A3 D3 B3", open: [59, 50, 57, 36] },
]

// Times count from the start of the section. A plain note has a bend of 0.
pub data Heard { start: Int, end: Int, pitch: Int, bend: Int = 0 }
pub Heard is Ordered

pub data Fingered { heard: Heard, string: Int, fret: Int, link: Text? = none }

// Returns the kinds of link that a player may write from one fret to another.
pub fn links_between(from: Int, to: Int) -> List<Text> {
  var kinds = List<Text>()
  if to > from { kinds.push("hammer") }
  if to < from { kinds.push("pull") }
  if to != from and to != 0 and from != 0 { kinds.push("slide") }
  kinds
}

// Returns the note that ends on this one's string just as it starts.
pub fn Fingered.origin_in(self, notes: [Fingered]) -> Fingered? {
  notes.first_where(other => other.string == @string and other.heard.end == @heard.start)
}

// What one player sent for one measure.
pub data Take { player: Text, guitar: Guitar, number: Int, notes: List<Fingered> }

pub fn Take.heard(self) -> List<Heard> { @notes.map(note => note.heard).sorted() }

// The notes that both takes have. One that only one of them doubles is there once.
pub fn heard_by_both(takes: [Take; 2]) -> List<Heard> {
  var unmatched = takes[1].heard(), shared = List<Heard>()
  for heard in takes[0].heard() {
    if unmatched.find(heard) is some(at) { shared.push(unmatched.remove(at)) }
  }

  shared
}

pub fn heard_once(takes: [Take; 2]) -> List<Heard> { Set.of(takes[0].heard()).keys() }

// The notes with every doubling that either take has.
pub fn heard_by_either(takes: [Take; 2]) -> List<Heard> {
  var notes = takes[0].heard() + takes[1].heard()
  for heard in heard_by_both(takes) {
    if notes.find(heard) is some(at) { _ = notes.remove(at) }
  }

  notes
}

// A version that has to be refused, which was sent just before the one at `turn`.
pub data Clash { turn: Int, version: List<Take>, measure: Int }

// `agreed` has the two takes that settled each measure.
pub data DrawnSection {
  name: Text,
  beats: Int,
  beat_unit: Int,
  versions: List<List<Take>> = [],
  clashes: List<Clash> = [],
  agreed: List<[Take; 2]> = [],
}

pub fn DrawnSection.bar(self) -> Int { 1920 * @beats / @beat_unit }

// One time that the section at this index is played.
pub data Turn { index: Int, stops_after: Int? = none }

pub data DrawnSong { sections: List<DrawnSection>, order: List<Turn> }

pub const players: List<Text> = ["ann", "bo", "cy", "di", "ed"]

// A plain song has no bends or links. A solo has runs of notes, which its players often link.
pub type Style = plain | solo

pub fn draw_song(edit rng: Rng, style: Style = :plain) -> DrawnSong {
  var song = DrawnSong { sections: [], order: [] }
  for index in 0..rng.between(1, 4) {
    song.sections.push(draw_section(edit rng, "part-{index}", style))
    for _ in 0..rng.between(1, 3) { song.order.push(Turn { index }) }
  }

  rng.shuffle(edit song.order)
  song
}

// Ann and Bo both send one section, whose notes fill most strings and ring into each other.
pub fn draw_strumming(edit rng: Rng) -> DrawnSong {
  var section = DrawnSection { name: "riff", beats: 4, beat_unit: 4, versions: [[], []] }
  var free_at = [0; 8]
  guitar = pick(edit rng, guitars[..5])
  for number in 1..=4 {
    var notes = List<Fingered>()
    for at, lowest in guitar.open {
      start = (number - 1) * 1920 + pick(edit rng, [0, 0, 0, 960])
      if free_at[at] > start { continue }

      fret = pick(edit rng, [0, 1, 2, 2, 3, 3, 4, 5])
      free_at[at] = min(start + pick(edit rng, [960, 1920, 1920, 1921]), 4 * 1920)
      heard = Heard { start, end: free_at[at], pitch: lowest + fret }
      notes.push(Fingered { heard, string: at + 1, fret })
    }

    by_ann = Take { player: "ann", guitar, number, notes }
    takes: [Take; 2] = [by_ann, Take { ..by_ann, player: "bo" }]
    for turn, sent in takes { section.versions[turn].push(sent) }
    section.agreed.push(takes)
  }

  DrawnSong { sections: [section], order: [Turn { index: 0 }] }
}

// Puts up to four short repeats anywhere in the order.
pub fn with_short_repeats(edit rng: Rng, take song: DrawnSong) -> DrawnSong {
  for _ in 0..rng.between(0, 4) {
    index = rng.below(song.sections.size)
    measures = song.sections[index].agreed.size
    if measures == 1 { continue }
    turn = Turn { index, stops_after: rng.between(1, measures - 1) }
    song.order.insert(rng.between(0, song.order.size), turn)
  }

  song
}

pub fn pick<T: Copy>(edit rng: Rng, items: [T]) -> T { items[rng.below(items.size)] }

fn draw_section(edit rng: Rng, name: Str, style: Style) -> DrawnSection {
  loop {
    (beats, beat_unit) = pick(edit rng, [(4, 4), (3, 4), (7, 8), (2, 2), (5, 16)])
    if transcribed(edit rng, DrawnSection { name, beats, beat_unit }, style) is some(section) {
      return section
    }
  }
}

// Players send the open measures in turn. Returns none if they don't settle every one.
fn transcribed(edit rng: Rng, take blank: DrawnSection, style: Style) -> DrawnSection? {
  var section = blank
  (count, bar) = (rng.between(1, 4), section.bar())
  hearings = List.filled_by(count, i => draw_hearings(edit rng, i * bar, bar, count * bar, style))
  var agreed: List<[Take; 2]?> = List.filled(count, none)

  for player in rng.sample(players, players.size) {
    open = List.filled_by(count, i => i + 1).filter(number => agreed[number - 1] is none)
    if open.is_empty() { break }

    // An ordinary version seldom clashes, so wild ones are tried too.
    settled = agreed.filter_map(takes => takes)
    for _ in 0..3 {
      wild = draw_wild_version(edit rng, player, open, bar, count * bar)
      measure = clashing_measure(wild, settled, bar) else continue
      section.clashes.push(Clash { turn: section.versions.size, version: wild, measure })
    }

    var version = try draw_version(edit rng, player, open, hearings, style)
    if style == :solo { add_links(edit rng, edit version) }
    if clashing_measure(version, settled, bar) is not none { return none }

    earlier = section.versions.flat_map(takes => copy takes)
    for later in version {
      first = earlier.first_where(
        other => other.number == later.number and Set.of(other.heard()) == Set.of(later.heard())
      ) else continue
      agreed[later.number - 1] = [first, later]
    }

    section.versions.push(version)
  }

  for takes in agreed { section.agreed.push(try takes) }
  section
}

// Returns none if the version's guitar, or that of an agreed take, can play it with the agreed
// notes. Otherwise it's the first measure that the version's guitar can't get through.
pub fn clashing_measure(version: [Take], agreed: [[Take; 2]], bar: Int) -> Int? {
  (own, others) = (version[0].guitar, agreed.flat_map(takes => copy takes[..]))
  notes = Set.of((others + version).flat_map(each => each.heard())).keys()
  if own.can_play(notes) or others.any(each => each.guitar.can_play(notes)) { return none }

  var number = 1
  while own.can_play(notes.filter(heard => heard.start < number * bar)) { number += 1 }
  number
}

// Returns what a measure really has, and then two ways to mishear it. Notes may ring over bar
// lines.
fn draw_hearings(
  edit rng: Rng,
  from: Int,
  bar: Int,
  section_end: Int,
  style: Style,
) -> List<List<Heard>> {
  var real = List<Heard>()
  for _ in 0..rng.between(0, if style == :solo { 1 } else { 4 }) {
    start = from + pick(edit rng, [0, 0, 1, bar / 3, bar / 2, bar / 2, bar - 1])
    length = pick(edit rng, [1, bar / 4, bar / 4, bar / 2, bar, 2 * bar])
    pitch = if rng.chance(0.1) {
      pick(edit rng, [36, 38, 40, 41, 87, 90])
    } else {
      rng.between(45, 72)
    }

    real.push(Heard { start, end: min(start + length, section_end), pitch })
  }

  if style == :plain {
    return [real, misheard(edit rng, real, from), misheard(edit rng, real, from)]
  }

  real.append(draw_run(edit rng, from, bar))
  var rebent = copy real
  if edit rebent.last() is some(last) { last.bend = (last.bend + 1) % 5 }
  [real, misheard(edit rng, real, from), rebent]
}

// The pitches are near to those of open strings, where links are hardest to keep.
fn draw_run(edit rng: Rng, from: Int, bar: Int) -> List<Heard> {
  var run = List<Heard>()
  lowest = pick(edit rng, [40, 45, 55, 57, 57, 59, 59])
  for start in from..from + bar by bar / 4 {
    if rng.chance(0.15) { continue }
    pitch = lowest + pick(edit rng, [0, 0, 1, 2, 3, 5, 7, 12])
    bend = if rng.chance(0.15) { rng.between(1, 4) } else { 0 }
    run.push(Heard { start, end: start + bar / 4, pitch, bend })
  }

  run
}

fn add_links(edit rng: Rng, edit version: List<Take>) {
  notes = version.flat_map(sent => copy sent.notes)
  for edit sent in version {
    for edit note in sent.notes {
      origin = note.origin_in(notes) else continue
      if rng.chance(0.8) {
        note.link = rng.choice(links_between(origin.fret, note.fret))
      }
    }
  }
}

fn misheard(edit rng: Rng, real: [Heard], from: Int) -> List<Heard> {
  var notes = copy real
  if notes.is_empty() {
    return [Heard { start: from, end: from + 60, pitch: rng.between(60, 61) }]
  }

  note = notes.remove(rng.below(notes.size))
  match rng.below(4) {
    0 => notes.push(Heard { ..note, pitch: note.pitch + pick(edit rng, [1, -12]) })
    1 => notes.push(Heard { ..note, start: max(note.start - 1, from) })
    2 => notes.push(Heard { ..note, end: max(note.end - 1, note.start + 1) })
    else => {}
  }

  notes
}

// Tries a few guitars and hearings, until the player can play what they heard.
fn draw_version(
  edit rng: Rng,
  player: Str,
  open: [Int],
  hearings: [List<List<Heard>>],
  style: Style,
) -> List<Take>? {
  for _ in 0..20 {
    guitar = guitars[if rng.chance(0.3) { 0 } else { rng.below(guitars.size) }]
    var version = List<Take>(), free_at = List.filled(guitar.open.size, 0)
    for number in open {
      var heard = copy hearings[number - 1][pick(edit rng, [0, 0, 0, 0, 1, 2])]
      if rng.chance(0.3) and rng.choice(heard) is some(doubled) { heard.push(doubled) }
      notes = finger(edit rng, heard.sorted(), guitar, edit free_at, style) else break
      version.push(Take { player, guitar, number, notes })
    }

    if version.size == open.size { return version }
  }

  none
}

// Fills most strings with long notes, near the ends of their ranges.
pub fn draw_wild_version(
  edit rng: Rng,
  player: Str,
  open: [Int],
  bar: Int,
  section_end: Int,
) -> List<Take> {
  guitar = pick(edit rng, guitars)
  var version = List<Take>(), free_at = List.filled(guitar.open.size, 0)
  for number in open {
    var notes = List<Fingered>()
    for at, lowest in guitar.open {
      start = (number - 1) * bar + pick(edit rng, [0, bar / 2])
      if free_at[at] > start or rng.chance(0.2) { continue }

      fret = pick(edit rng, [0, 0, 2, 5, 24])
      free_at[at] = min(start + pick(edit rng, [bar / 2, 2 * bar]), section_end)
      heard = Heard { start, end: free_at[at], pitch: lowest + fret }
      notes.push(Fingered { heard, string: at + 1, fret })
    }

    version.push(Take { player, guitar, number, notes })
  }

  version
}

// Puts each note on any string that reaches it and is free, though a solo mostly stays on one.
// Returns none if that gets stuck.
fn finger(
  edit rng: Rng,
  notes: [Heard],
  guitar: Guitar,
  edit free_at: [Int],
  style: Style,
) -> List<Fingered>? {
  var fingered = List<Fingered>()
  for heard in notes {
    free = guitar.strings_for(heard, free_at)
    just_freed = free.filter(at => free_at[at] == heard.start)
    stays = style == :solo and not just_freed.is_empty() and rng.chance(0.8)
    at = try rng.choice(if stays { just_freed } else { free })
    free_at[at] = heard.end
    fingered.push(Fingered { heard, string: at + 1, fret: heard.pitch - guitar.open[at] })
  }

  rng.shuffle(edit fingered)
  fingered
}

fn Guitar.strings_for(self, heard: Heard, free_at: [Int]) -> List<Int> {
  List
    .filled_by(@open.size, at => Int(at))
    .filter(at => heard.allows(heard.pitch - @open[at]) and free_at[at] <= heard.start)
}

// An open string can't be bent.
pub fn Heard.allows(self, fret: Int) -> Bool { 0 <= fret <= 24 and (fret > 0 or @bend == 0) }

// Follows every way to finger the notes.
pub fn Guitar.can_play(self, notes: [Heard]) -> Bool {
  var ways = Set.of([List.filled(@open.size, 0)])
  for heard in notes.sorted() {
    var next = Set<List<Int>>()
    for free_at in ways {
      for at in @strings_for(heard, free_at) {
        var after = free_at.map(tick => max(tick, heard.start))
        after[at] = heard.end
        _ = next.add(after)
      }
    }

    ways = next
  }

  not ways.is_empty()
}

pub fn DrawnSong.outline_json(self) -> Text {
  sections = @sections.map(section => Section {
    name: section.name,
    measures: section.agreed.size,
    beats: section.beats,
    beat_unit: section.beat_unit,
  })

  order = @order.map(turn => {
    @sections[turn.index].name + (turn.stops_after.map(number => ":{number}") else "")
  })

  outline_of(sections, order.join(" "))
}

pub fn DrawnSection.version_json(self, version: [Take]) -> Text {
  measures = version.map(sent => Measure {
    number: sent.number,
    notes: sent.notes.map(note => Note {
      tick: note.heard.start - (sent.number - 1) * @bar(),
      length: note.heard.end - note.heard.start,
      string: note.string,
      fret: note.fret,
      bend: if note.heard.bend > 0 { note.heard.bend } else { none },
      link: note.link,
    }),
  })

  version_of(measures, version[0].guitar.tuning)
}

test "the songs that are drawn have all that's hard to join" {
  var rng = random.new(1)
  songs = List.filled_by(20, _ => draw_song(edit rng))
  sections = songs.flat_map(song => copy song.sections)
  agreed = sections.flat_map(section => copy section.agreed)

  expect songs.count(song => song.order.size > song.sections.size > 1) >= 5
  expect sections.count(section => section.versions.size > 3) >= 5
  expect sections.count(section => not section.clashes.is_empty()) >= 5
  expect agreed.count(takes => takes[0].guitar != takes[1].guitar) >= 20
  expect agreed.count(takes => takes[0].notes.is_empty()) >= 5
  expect agreed.count(takes => takes[0].notes.size != takes[1].notes.size) >= 5
  expect sections.count(section => section.agreed.any(takes => {
    takes[0].heard().any(heard => heard.end > takes[0].number * section.bar())
  })) >= 10
}

test "the short repeats that are drawn often come first, and stop while a note rings" {
  var rng = random.new(1), first = 0, ringing = 0
  for _ in 0..20 {
    song = with_short_repeats(edit rng, draw_song(edit rng))
    for at, turn in song.order {
      last = turn.stops_after else continue
      section = song.sections[turn.index]
      notes = section.agreed[..last].flat_map(takes => takes[0].heard())
      if song.order[..at].all(earlier => earlier.index != turn.index) { first += 1 }
      if notes.any(heard => heard.end > last * section.bar()) { ringing += 1 }
    }
  }

  expect first >= 5 and ringing >= 5
}
