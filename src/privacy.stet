// Proves that what players are told about a section doesn't depend on what they mustn't know.
// Nothing calls this code. The routes' walks over the sections are only tested, in privacy.tests.
import ./queue { assignment }
import ./section { Section }
import ./songs { progress_of }
import ./state { SectionKey, State }

// Each has one version, by anyone and with any notes.
spec fn are_first_versions(a: Section, b: Section) -> Bool {
  a.shape == b.shape and a.players.size == 1 and b.players.size == 1
}

// A first version's notes can't be read from outside its section at all.
pub proof fn first_version_is_sealed(section: Section) {
  require section.players.size < 2

  claim section.agreements() is none and section.disputed_readings().is_empty()
  claim section.agreed_readings().is_empty() and section.agreed_so_far().is_empty()
}

spec fn must_look_alike(a: Section, b: Section) -> Bool {
  are_first_versions(a, b) or a.differs_only_in_names(b)
}

// This covers what a song's page and the queue say of a section, and the readings that a claim
// shows.
pub proof fn section_keeps_secrets(name: Str, a: Section, b: Section) {
  require must_look_alike(a, b)

  claim identical(progress_of(name, a), progress_of(name, b))
  claim identical(a.disputed_readings(), b.disputed_readings())
  claim identical(a.agreed_readings(), b.agreed_readings())
}

pub proof fn refusal_keeps_secrets(a: Section, b: Section, viewer: Str, holders: [Text]) {
  require must_look_alike(a, b), not a.players.has(viewer), not b.players.has(viewer)

  claim a.refusal(viewer, holders) == b.refusal(viewer, holders)
}

// This covers the reply to a claim, and each item of a player's list of claims.
pub fn assignment_keeps_secrets(
  edit state: State,
  key: SectionKey,
  expires: Moment,
  other: Section,
) -> ProofOnly<Bool> fails nothing {
  claim result

  saved = state.sections.get(key) else return proof_only(true)
  before = assignment(state, key, expires)
  state.sections.put(key, other)
  after = assignment(state, key, expires)
  prove if must_look_alike(saved, other) { identical(before.task, after.task) } by {
    section_keeps_secrets(key.1, saved, other)
  }

  proof_only(if must_look_alike(saved, other) { identical(before, after) })
}
