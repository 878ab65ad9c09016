// The routes for a section's versions.
import error
import tasks
import server/http { Created, Reply, Request, Response, SignedIn, Staff }
import server/verbs { Verbs }
import ./fit { Clash, FittedVersion }
import ./notation { SentVersion }
import ./section { Section }
import ./songs { progress_of }
import ./state { database, SectionKey, State }

pub fn add_routes(edit router: http.Router<Text>) {
  router.write("DELETE /songs/:id/sections/:name/versions", restart_section)
  router.with(http.Options { max_body: 3 << 20, cpu: 1s, time_limit: 10s }, group => {
    group.write("POST /songs/:id/sections/:name/versions", submit_version)
  })
}

fn not_claimed() -> error.Error {
  error.conflict("you don't hold a claim on this section", code: "not_claimed")
}

fn check_version(
  state: State,
  key: SectionKey,
  player: Str,
  now: Moment,
  version: SentVersion,
) -> FittedVersion {
  section = error.found(state.sections.get(key))
  if not state.holds(key, player, now) { fail not_claimed() }

  // A measure that was left out by mistake mustn't count as a silent one.
  numbers = version.measures.map(measure => Int(measure.number)).sorted()
  error.check(
    numbers == section.open_measures(),
    "send each open measure once, and no others",
    code: "wrong_measures",
  )

  passage = version.to_passage(section.shape)
  FittedVersion(section, passage) catch Clash { measure } {
    fail error.conflict(
      "measure {measure} can't be played together with the notes that are agreed",
      code: "clashes_with_agreed",
    )
  }
}

type Verdict = fits(FittedVersion) | refused(error.Error)

fn submit_version(
  caller: SignedIn<Text>,
  request: Request,
  id: Str,
  name: Str,
  version: SentVersion,
) -> Response {
  key: SectionKey = (id, name)
  now = Clock.now()

  // The check comes before the write, since other writers would have to wait for it there.
  verdict = database.read(request, state => {
    Verdict.fits(check_version(state, key, caller.id, now, version)) catch e { Verdict.refused(e) }
  }) catch e {
    if tasks.cancel_reason() != :timed_out { fail e }
    fail error.with_client_message(
      error.new(504),
      "the version took too long to check, and wasn't saved",
    )
  }

  database.write(request, caller, (state, tx) => {
    // A refusal waits until here, so that a retry of a version that was saved gets its first reply.
    fitted = match verdict {
      :fits(fitted) => fitted
      :refused(e) => fail e
    }

    // Nobody else can change the agreed notes while a player holds a claim. So if they've changed,
    // the claim that this was sent under has ended.
    var section = error.found(state.sections.get(key))
    if not state.holds(key, tx.user_id, tx.now) or not fitted.submit_to(edit section, tx.user_id) {
      fail not_claimed()
    }

    state.sections.put(key, section)
    state.claims.remove((id, name, tx.user_id))
    Created(progress_of(name, section)).respond()
  })
}

// This is the way out of a deadlock, or of an agreement on the wrong notes.
fn restart_section(editor: Staff<Text>, request: Request, id: Str, name: Str) -> Response {
  key: SectionKey = (id, name)
  database.write(request, editor, (state, _) => {
    shape = error.found(state.sections.get(key)).shape
    state.sections.put(key, Section(shape))
    _ = state.claims.remove_range(:under(key))
    http.empty(204)
  })
}
