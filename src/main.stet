// A guitar transcription queue. README.md describes its routes, and NOTES.md its rules.
//
// What must never happen, and what stops it:
// - Versions that sound alike are disputed, or others agree. The claims in agreement.stet.
// - A player confirms their own work. The claims on `Agreement`, and `State.rules`.
// - A version's notes are saved wrongly. The claims on `to_passage` and `Section.submit`.
// - A version is saved that can't be played with the agreed notes. The claims in fit.stet, which
//   is the only module that package.stet lets submit one.
// - A reading is forged or replaced. The claims on `Section`, and `State.rules`.
// - An agreement is lost, or someone outlines, claims or submits who may not. `State.rules`.
// - The service is left without an admin. `State.rules`, and the limits in package.stet.
// - A string has two notes at once. The claims on `Passage`.
// - An open string is bent, or a link can't be played as it's shown. The claims on `Passage`.
// - A link is served that the picked player didn't write, or is left out with no warning. The
//   claims in dropped_links.stet and arrangement.stet.
// - A run of links is split for no reason, or kept at the price of reach. Only tested, in
//   linking.tests.
// - The hand is stretched further than it has to be. Only tested, in reach.tests.
// - A stretch that's out of reach gets no warning, even if one player wrote it. The claim in
//   out_of_reach.stet.
// - One player's slip is served where it could be avoided. Only tested, in whole_songs.tests.
// - A measure that needs too many fingers gets no warning, or another gets one. The claim in
//   fingers.stet.
// - The search for an easier tablature costs a song its only one, or a version's check holds up
//   other members. Only tested, in test/contrived.stet.
// - A valid outline is refused for the time that its rules take. Only tested, in
//   test/outlines.stet.
// - The joined song misses a repeat or changes a note. The claims in joining.stet and
//   tablature.stet.
// - A short repeat is fingered differently, or rings into the next section. The same claims.
// - A section is never played whole, or a repeat stops past its end. The claim in outline.stet, and
//   `State.rules`.
// - A song with no short repeat gets another tablature. Only tested, by the fixed cases and the
//   ties in movement.tests.
// - The credits leave someone out, or thank the wrong player. The claims in credits.stet.
// - A player learns a first version's notes, or a dispute's authors. privacy.stet and its tests.

import cores
import settings
import system
import server/auth
import server/config
import server/http
import server/members
import server/saved_state
import ./accounts
import ./editors
import ./privacy
import ./queue
import ./songs
import ./state { admin_role, database, editor_role }
import ./tablature
import ./versions

fn add_routes(edit router: http.Router<Text>) {
  accounts.add_routes(edit router)
  editors.add_routes(edit router)
  songs.add_routes(edit router)
  queue.add_routes(edit router)
  versions.add_routes(edit router)
  tablature.add_routes(edit router)
  router.health("/healthz", () => true)
}

fn sign_in(request: http.SignInRequest) -> auth.SignIn<Text> {
  members.identify_caller(request, database.members())
}

// HOSTS lists the names that the server answers to, and DATA is the folder for its data.
pub fn main() {
  system.private_file_modes()  // so that this machine's other users can't read what it saves
  host = settings.host("HOST") else "127.0.0.1"
  port = settings.port("PORT") else 8080

  http_config = http.Config {
    staff_role: editor_role,
    calls_per_tenant: 8,
    max_body: 65_536,
    logged_params: ["id"],  // The log shows each write's :id, so it mustn't be a secret.
  }

  // Check the settings first, since opening the data may upgrade it, and that can't be undone.
  http_config.validate(host)
  with saved_state.Store = database.open() {
    members.add_admin_from_env("ADMIN_NAME", "ADMIN_PASSWORD", database, admin_role)

    // Up to four cores serve requests. They share what's provided above, and each has its own
    // copy of anything that's created inside this call.
    cores.each(config.core_count(port), _ => {
      http.serve(
        host,
        port,
        http_config,
        sign_in,
        http.coded_errors,
        add_routes,
        store: database.upkeep(),
      )
    })
  }
}
