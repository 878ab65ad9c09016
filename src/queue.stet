// The routes for finding a section to work on, and claiming it.
import error
import format
import json { Json }
import server/http { Created, Reply, Request, Response, SignedIn }
import server/verbs { Verbs }
import ./notation { ShownNote, show_notes }
import ./paging { PageWanted }
import ./section { Refusal, Section, Shape, UnsignedReading }
import ./songs { SectionProgress, progress_of }
import ./state { database, SectionKey, State }
import ./tuning { Tuning }

const claim_lifetime = 48h
const max_claims_per_player = 10

pub fn add_routes(edit router: http.Router<Text>) {
  router.read("GET /queue", list_queue)
  router.read("GET /claims", list_claims)
  router.write("POST /songs/:id/sections/:name/claim", claim_section)
  router.write("DELETE /songs/:id/sections/:name/claim", release_section)
}

pub data Task is Json { song: Text, title: Text, artist: Text, section: SectionProgress }

fn task_for(state: State, key: SectionKey, section: Section) -> Task {
  song = state.songs.get(key.0) else panic("a section has outlived its song")
  Task { song: key.0, title: song.title, artist: song.artist, section: progress_of(key.1, section) }
}

data TaskPage is Json { tasks: List<Task>, next: Text? }

// Lists the sections that the caller could claim.
fn list_queue(caller: SignedIn<Text>, request: Request, wanted: PageWanted) -> TaskPage {
  now = Clock.now()
  database.read(request, state => {
    page = state.sections
      .all_by(it => it.queue_rank)
      .page(wanted.from, wanted.limit, (key, section) => {
        if section.refusal(caller.id, state.holders(key, now)) is not none { return none }
        task_for(state, key, section)
      })

    TaskPage { tasks: page.items, next: page.next }
  })
}

pub data ShownReading is Json { measure: Int, tuning: Tuning, notes: List<ShownNote> }

fn show_readings(readings: [UnsignedReading], shape: Shape) -> List<ShownReading> {
  readings.map(reading => ShownReading {
    measure: reading.measure,
    tuning: reading.tuning,
    notes: show_notes(reading.notes, shape),
  })
}

pub data Assignment is Json {
  task: format.Flat<Task>,
  expires: Moment,
  disputed: List<ShownReading>,
  agreed: List<ShownReading>,
}

pub fn assignment(state: State, key: SectionKey, expires: Moment) -> Assignment {
  section = state.sections.get(key) else panic("a claim has outlived its section")
  Assignment {
    task: format.Flat { value: task_for(state, key, section) },
    expires,
    disputed: show_readings(section.disputed_readings(), section.shape),
    agreed: show_readings(section.agreed_readings(), section.shape),
  }
}

data Assignments is Json { claims: List<Assignment> }

fn list_claims(caller: SignedIn<Text>, request: Request) -> Assignments {
  now = Clock.now()
  database.read(request, state => {
    held = state.claims_of(caller.id, now)
    Assignments { claims: held.map(((key, expires)) => assignment(state, key, expires)) }
  })
}

fn refused(refusal: Refusal) -> error.Error {
  match refusal {
    :already_transcribed =>
      error.conflict("you've already transcribed this section", code: "already_transcribed")
    :already_claimed =>
      error.conflict("you've already claimed this section", code: "already_claimed")
    :no_place => error.conflict("this section has all the players that it needs", code: "no_place")
  }
}

fn claim_section(caller: SignedIn<Text>, request: Request, id: Str, name: Str) -> Response {
  key: SectionKey = (id, name)
  database.write(request, caller, (state, tx) => {
    section = error.found(state.sections.get(key))
    if section.refusal(tx.user_id, state.holders(key, tx.now)) is some(refusal) {
      fail refused(refusal)
    }

    if state.claims_of(tx.user_id, tx.now).size >= max_claims_per_player {
      fail error.conflict(
        "you already hold {max_claims_per_player} claims",
        code: "too_many_claims",
      )
    }

    state.remove_expired_claims(key, tx.now)
    expires = tx.now + claim_lifetime
    state.claims.put((id, name, tx.user_id), expires)
    Created(assignment(state, key, expires)).respond()
  })
}

fn release_section(caller: SignedIn<Text>, request: Request, id: Str, name: Str) -> Response {
  database.write(request, caller, (state, tx) => {
    if not state.holds((id, name), tx.user_id, tx.now) { fail error.not_found() }
    state.claims.remove((id, name, tx.user_id))
    http.empty(204)
  })
}
