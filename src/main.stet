// A guitar transcription queue. README.md describes its routes, and NOTES.md its rules.
//
// What enforces each of the rules that must always hold, by its number in NOTES.md:
//  1. Just the versions that sound alike agree. The claims in agreement.stet, and those on
//     `to_passage` and `Section.submit`, which save a version's notes as they were sent.
//  2. Nobody confirms their own work. The claims on `Agreement` and `Section`, and `State.rules`.
//  3. An agreed measure stays agreed. `State.rules`.
//  4. Every repeat is the same, and a short one stops inside a section that's played whole. The
//     claims in outline.stet, joining.stet, assembly.stet and tablature_json.stet, and
//     `State.rules`.
//  5. No string has two notes at once. The claims on `Passage`.
//  6. The joined song has just the agreed notes and bends. The claims on `Passage`, and those in
//     arrangement.stet, joining.stet, assembly.stet and tablature_json.stet.
//  7. Only editors outline, and only a claim's holder submits. `State.rules`.
//  8. The warnings of reach and fingers are exact. The claims in out_of_reach.stet, fingers.stet
//     and warnings.stet. Fingers sway no choice, since `join_in` counts them after it has picked.
//  9. A saved version fits the agreed notes. The claims in fit.stet, which is the only module that
//     package.stet lets submit one.
// 10. No song is refused for its stretches, its links or the search for better ones. Only tested,
//     in whole_songs.tests, linking.tests and test/contrived.stet.
// 11. Links are the picked player's, can be played, and are warned of if they're dropped. The
//     claims on `Passage`, and those in arrangement.stet, dropped_links.stet and warnings.stet.
// 12. An admin remains. `State.rules`, and the limits in package.stet.
//
// And what guards against other harms:
// - The credits leave someone out, or thank the wrong player. The claims in credits.stet.
// - A player learns a first version's notes, or a dispute's authors. privacy.stet and its tests.
// - The hand is stretched too far, or a slip is served or a run of links split for no reason. Only
//   tested, in reach.tests, whole_songs.tests and linking.tests.
// - A version's check holds up other members, or a valid outline is refused for the time that its
//   rules take. Only tested, in test/contrived.stet and test/outlines.stet.

import cores
import settings
import system
import server/auth
import server/config
import server/http
import server/members
import server/saved_state
import ./accounts
import ./editors
import ./privacy
import ./queue
import ./songs
import ./state { admin_role, database, editor_role }
import ./tablature
import ./versions

fn add_routes(edit router: http.Router<Text>) {
  accounts.add_routes(edit router)
  editors.add_routes(edit router)
  songs.add_routes(edit router)
  queue.add_routes(edit router)
  versions.add_routes(edit router)
  tablature.add_routes(edit router)
  router.health("/healthz", () => true)
}

fn sign_in(request: http.SignInRequest) -> auth.SignIn<Text> {
  members.identify_caller(request, database.members())
}

// HOSTS lists the names that the server answers to, and DATA is the folder for its data.
pub fn main() {
  system.private_file_modes()  // so that this machine's other users can't read what it saves
  host = settings.host("HOST") else "127.0.0.1"
  port = settings.port("PORT") else 8080

  http_config = http.Config {
    staff_role: editor_role,
    calls_per_tenant: 8,
    max_body: 65_536,
    logged_params: ["id"],  // The log shows each write's :id, so it mustn't be a secret.
  }

  // Check the settings first, since opening the data may upgrade it, and that can't be undone.
  http_config.validate(host)
  with saved_state.Store = database.open() {
    members.add_admin_from_env("ADMIN_NAME", "ADMIN_PASSWORD", database, admin_role)

    // Up to four cores serve requests. They share what's provided above, and each has its own
    // copy of anything that's created inside this call.
    cores.each(config.core_count(port), _ => {
      http.serve(
        host,
        port,
        http_config,
        sign_in,
        http.coded_errors,
        add_routes,
        store: database.upkeep(),
      )
    })
  }
}
