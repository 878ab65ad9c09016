// Runs searches that would take minutes through the built server, since simulated time doesn't pass
// during them.
import json { Json }
import tasks
import web
import ./built_server {
  Measure, Note, Section, put_outline, request_song, sign_in, standard, start, stop, transcribe,
}

const unison = "F#3 F#3 F#3 F#3 F#3 F#3 F#3 F#3"

data Progress { versions: Int }
data Claim { section: Progress }
data Claims is Json { claims: List<Claim> }
data PlayedSection { out_of_reach: List<Int> }
data Tablature is Json { tuning: Text, sections: List<PlayedSection> }

// Each string has one fret, and rings until its next turn.
fn rolling(frets: [Int], measures: Int) -> List<Measure> {
  notes = List.filled_by(192, i => {
    Note {
      tick: 10 * i,
      length: 10 * frets.size,
      string: 1 + i % frets.size,
      fret: frets[i % frets.size],
    }
  })

  List.filled_by(measures, i => Measure { number: i + 1, notes })
}

fn chord(number: Int, frets: [Int], tick: Int = 0) -> Measure {
  notes = List.filled_by(frets.size, i => Note { tick, length: 480, string: i + 1, fret: frets[i] })
  Measure { number, notes }
}

// The chorus is out of reach in standard tuning, and the verse would take minutes in the other.
fn slow_tuning_is_passed_over(admin: web.Client, players: [web.Client]) {
  id = request_song(admin)
  put_outline(admin, id, [
    Section { name: "verse", measures: 64 },
    Section { name: "chorus", measures: 1 },
  ])
  for player in players {
    transcribe(
      player,
      id,
      "verse",
      standard,
      rolling([0, 5, 9, 14, 19, 24], 63) + [chord(64, [13])],
    )
    transcribe(player, id, "chorus", unison, [chord(1, [8, 6, 3, 0])])
  }

  tab = admin.get_json<Tablature>("/songs/{id}/tablature")
  if tab.tuning != standard or tab.sections.map(section => section.out_of_reach) != [[], [1]] {
    panic("the song isn't in standard tuning, with a warning")
  }
}

// Each player's last chord is a slip. That it can't be mended only shows once every fingering has
// been tried.
fn slow_slip_is_warned_of(admin: web.Client, players: [web.Client]) {
  id = request_song(admin)
  put_outline(admin, id, [Section { name: "verse", measures: 64 }])
  for i, player in players {
    notes = [(7, 21 - i), (8, 10 + i)].map(((string, fret)) => Note {
      tick: 0,
      length: 480,
      string,
      fret,
    })

    measures = rolling([1, 2, 3, 4, 1, 2], 63) + [Measure { number: 64, notes }]
    transcribe(player, id, "verse", "E4 F#3 F#3 F#3 F#3 F#3 F#3 F#3", measures)
  }

  tab = admin.get_json<Tablature>("/songs/{id}/tablature")
  if tab.sections.map(section => section.out_of_reach) != [[64]] {
    panic("the slip isn't warned of")
  }
}

// The last measure needs a ninth string, which only shows once every fingering has been tried.
fn slow_check_holds_nobody_up(admin: web.Client, players: [web.Client]) {
  id = request_song(admin)
  put_outline(admin, id, [Section { name: "verse", measures: 64 }])
  for i, player in players {
    transcribe(
      player,
      id,
      "verse",
      unison,
      rolling([1, 2, 3, 4, 5, 6, 7, 8], 63) + [chord(64, [i], 960)],
    )
  }

  cy = sign_in("/join", "cy")
  started = Clock.monotonic()
  _ = tasks.map_index(2, i => {
    if i == 0 {
      return transcribe(cy, id, "verse", unison, [chord(64, [9, 10])], status: 504)
    }

    _ = tasks.sleep(2s)
    _ = request_song(admin)
    if Clock.monotonic() - started > 8s { panic("another member's write was held up") }
  })

  if cy.get_json<Claims>("/claims").claims.map(held => held.section.versions) != [2] {
    panic("the claim or the section changed")
  }
}

fn main() {
  server = start()
  (admin, players) = (sign_in("/login", "admin"), ["ann", "bo"].map(name => sign_in("/join", name)))
  slow_check_holds_nobody_up(admin, players)
  slow_tuning_is_passed_over(admin, players)
  slow_slip_is_warned_of(admin, players)
  stop(server)
}
