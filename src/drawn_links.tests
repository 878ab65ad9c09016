// What the rules on links make of a drawn section. Like drawn_songs.tests, it uses none of the
// service's code.
import random
import ./drawn_reach { overlap, span }
import ./drawn_songs { DrawnSection, Fingered, Guitar, Heard, Take, draw_song, links_between }

// Both notes of a link, as its player wrote them.
pub data WrittenLink { from: Fingered, to: Fingered }

// Returns the links in these takes. Their first notes may be in measures that their players lost.
pub fn written_links(takes: [Take], section: DrawnSection) -> List<WrittenLink> {
  everyone = section.versions.flat_map(version => copy version)
  takes.flat_map(sent => {
    own = everyone.filter(other => other.player == sent.player).flat_map(other => copy other.notes)
    sent.notes.filter(to => to.link is not none).map(to => WrittenLink {
      from: to.origin_in(own) else panic("a link comes from nowhere"),
      to,
    })
  })
}

fn WrittenLink.may_start_at(self, heard: Heard) -> Bool {
  (heard.end, heard.pitch, heard.bend) == (@to.heard.start, @from.heard.pitch, @from.heard.bend)
}

pub fn WrittenLink.fits(self, from_fret: Int, to_fret: Int) -> Bool {
  was_open = @from.fret == 0 or @to.fret == 0
  links_between(from_fret, to_fret).any(kind => @to.link == kind)
    and not (was_open and span(from_fret, to_fret) > 5)
}

fn WrittenLink.is_served_as(self, note: Fingered, played: [Fingered]) -> Bool {
  from = note.origin_in(played) else return false
  (note.heard, note.link) == (@to.heard, @to.link)
    and @may_start_at(from.heard)
    and @fits(from.fret, note.fret)
}

// `picked` has the take that each measure was served from.
pub fn check_links(
  played: [Fingered],
  warnings: [Int],
  picked: [Take],
  section: DrawnSection,
  guitar: Guitar,
) {
  written = written_links(picked, section)
  var left_out = copy written
  for note in played.filter(each => each.link is not none) {
    at = left_out.find_where(link => link.is_served_as(note, played))
      else panic("a link wasn't written, or can't be played")
    _ = left_out.remove(at)
  }

  expect warnings
    == Set.of(left_out.map(link => link.to.heard.start / section.bar() + 1)).keys().sorted()

  for run in lone_runs(written, played.map(note => note.heard)) {
    if not guitar.open.any(open => run.all(link => link.fits_on(open))) { continue }
    expect run.all(
      link => played.any(note => note.heard == link.to.heard and note.link is not none)
    )
  }
}

fn WrittenLink.fits_on(self, open: Int) -> Bool {
  (from, to) = (@from.heard.pitch - open, @to.heard.pitch - open)
  @from.heard.allows(from) and @to.heard.allows(to) and @fits(from, to)
}

// Returns the whole runs of links during which nothing else sounds.
fn lone_runs(written: [WrittenLink], notes: [Heard]) -> List<List<WrittenLink>> {
  var runs = List<List<WrittenLink>>()
  for link in written.sorted_by(link => link.to.heard) {
    if not notes.any(heard => link.may_start_at(heard)) { continue }
    match runs.find_where(run => link.may_start_at(run[run.size - 1].to.heard)) {
      some(at) => runs[at].push(link)
      none => runs.push([link])
    }
  }

  // Two links to the same sound are a doubling, even if it's played once.
  runs.retain(run => run.all(link => written.count(other => other.to.heard == link.to.heard) == 1))
  runs.filter(run => {
    first = notes.first_where(heard => run[0].may_start_at(heard)) else panic("a run has no start")
    whole = Heard { ..first, end: run[run.size - 1].to.heard.end }
    notes.count(heard => overlap(heard, whole)) == run.size + 1
  })
}

test "the solos that are drawn have bends, and links that are hard to keep" {
  var rng = random.new(1), bends = 0, runs = 0, over_bar_lines = 0, stranded = 0
  for _ in 0..20 {
    for section in draw_song(edit rng, :solo).sections {
      takes = section.agreed.map(pair => pair[0])
      (links, notes) = (written_links(takes, section), takes.flat_map(sent => sent.heard()))
      bends += notes.count(heard => heard.bend > 0)
      runs += lone_runs(links, notes).count(run => run.size > 1)
      over_bar_lines += links.count(link => link.to.heard.start % section.bar() == 0)
      stranded += links.count(link => not notes.any(heard => link.may_start_at(heard)))
    }
  }

  expect bends >= 20 and runs >= 10 and over_bar_lines >= 10 and stranded >= 2
}
