// The routes for a section's versions.
import error
import server/http { Created, Reply, Request, Response, SignedIn, Staff }
import server/verbs { Verbs }
import ./notation { SentVersion }
import ./section { Section }
import ./songs { progress_of }
import ./state { database, SectionKey }

pub fn add_routes(edit router: http.Router<Text>) {
  router.write("DELETE /songs/:id/sections/:name/versions", restart_section)
  router.with(http.Options { max_body: 2 << 20, cpu: 1s }, group => {
    group.write("POST /songs/:id/sections/:name/versions", submit_version)
  })
}

fn submit_version(
  caller: SignedIn<Text>,
  request: Request,
  id: Str,
  name: Str,
  version: SentVersion,
) -> Response {
  key: SectionKey = (id, name)
  database.write(request, caller, (state, tx) => {
    var section = error.found(state.sections.get(key))
    if not state.holds(key, tx.user_id, tx.now) {
      fail error.conflict("you don't hold a claim on this section", code: "not_claimed")
    }

    // A measure that was left out by mistake mustn't count as a silent one.
    numbers = version.measures.map(measure => Int(measure.number)).sorted()
    error.check(
      numbers == section.open_measures(),
      "send each open measure once, and no others",
      code: "wrong_measures",
    )

    section.submit(tx.user_id, version.to_passage(section.shape))
    state.sections.put(key, section)
    state.claims.remove((id, name, tx.user_id))
    Created(progress_of(name, section)).respond()
  })
}

// This is the way out of a deadlock, or of an agreement on the wrong notes.
fn restart_section(editor: Staff<Text>, request: Request, id: Str, name: Str) -> Response {
  key: SectionKey = (id, name)
  database.write(request, editor, (state, _) => {
    shape = error.found(state.sections.get(key)).shape
    state.sections.put(key, Section(shape))
    _ = state.claims.remove_range(:under(key))
    http.empty(204)
  })
}
