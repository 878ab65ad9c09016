# Notes

## Open questions
None.

## Rules that must always hold
1. Versions with the same pitches and timing agree, whatever their fingering or tuning, and no others do.
   A bend counts as pitch, and a link as fingering.
2. Nobody confirms their own work: it takes two different players to agree on a measure, and a
   disputed measure goes to someone who hasn't transcribed that section.
3. An agreed measure stays as it was agreed, unless an editor restarts its section.
4. A repeated section is transcribed once, and appears the same at every repeat. Every section is
   played whole somewhere. A short repeat stops before its section's end, and has the strings and frets
   that its measures have when it's played whole.
5. The joined song never puts two simultaneous notes on one string.
6. The joined song never changes an agreed pitch, and never drops, adds or moves a note in time. It has
   every agreed bend, on a fretted note, and no other. A short repeat only leaves out what would sound
   after its stop, so a note that's ringing there is cut off, with no warning.
7. Only editors outline songs, and only the player who holds a claim submits for it.
8. A tablature has notes out of reach in exactly the measures that it warns of for that, and likewise
   for notes that need more than four fingers. The count of fingers sways no choice.
9. No version is saved that can't be played with its section's agreed notes.
10. A song that can be played is never refused for its stretches or its links, or for the time that
    it takes to look for better ones.
11. Every link that's served was written by the picked player and can be played as shown. Every one
    of theirs that's left out is warned of.
12. No request leaves the service without an admin.

## Other rules

### Transcribing
- A section has places for two players, who aren't shown each other's notes. A dispute has one
  place at a time. Its player sees the readings in dispute, and the earlier reading of each agreed
  measure, without their authors' names.
- A version can't be edited or withdrawn.
- A section that ten versions haven't settled is `deadlocked`, until an editor restarts it.
- In the check for a clash, a doubling counts once, a bent note can't move to an open string, and
  every other refusal comes first. The message names the first measure that the version's own tuning
  can't get through. The check doesn't hold up other calls. If the claim ends meanwhile and the agreed
  notes change, the version gets `not_claimed`, even under a new claim.
- A section that was saved with a clash stays as it is, until an editor restarts it. If its agreed
  notes clash with each other, it can still be claimed, but takes no more versions.
- An outline can be replaced at any time. But a section that has versions has to be restarted before
  it's dropped, renamed or given another length or time signature, or its song is deleted.
- Only players with an agreed measure are credited. A member who leaves is "a former member", and
  their work stays.
- `DELETE /me` checks an old session's password before it answers `last_admin`.

### Joining
- **Tuning.** The joined song is in the commonest tuning among its agreed readings that leaves nothing
  out of reach, or else the commonest that can play all of it. If none can, or the reader's own can't, the
  409 `unplayable` names a measure. Its number counts those that are played, up to where it first is.
- **Candidates.** A section's candidates are mixes of its agreed readings: each agreeing player's own,
  with any measure that they lost or didn't send taken from another player. The gaps between the ends
  are filled at the frets as written, and links don't break a tie between their readings, so another
  mix may have more links. If any candidate has nothing out of reach, only those can be picked.
- **Movement.** The candidates picked have the least movement over the whole song. There's a join
  between sections, and wherever one player's measure follows another's. Movement there is the distance
  between the lowest frets of the last fretted chord before it and the first after it, or 0 if either
  measure has only open strings or silence. For an outline so tangled that over 1,024 partial choices
  matter at once, only the best 1,024 are followed.
- **Ties.** The links that break a tie in movement count at each repeat. Other ties are settled after
  that, a section at a time, and a candidate that had a slip comes last.
- **Short repeats.** After one, the hand moves from the last measure played. In every other way it
  counts as whole when candidates and the tuning are picked: all of its section's joins and links count,
  and a gap in the measure that it stops after is filled like any other gap between the ends.
- **Stretches.** A refingered note stays near its written fret. Notes that sound together are kept
  within 3 frets, or the stretch that their player wrote if that's wider. Failing that it's 5, and then
  any stretch at all, with as few frets too many as can be found. A stretch that's out of reach as its
  player wrote it is a slip, and only counts as far as the other player wrote it. A candidate that has
  one is refingered, even in its own tuning. Where notes that ring together have over 64 fingerings,
  only the 64 with the least stretch are followed, unless those all fail.
- **Doublings.** A doubling agrees with the single note. Those that only one of the two players has are
  all played once in a section where no candidate fits otherwise, or where it takes that to bring one
  within reach. One that both players have is played once only if the song would otherwise be
  `unplayable`: in the reader's tuning, or with none asked for, in all of its players'. Then every
  doubling is played once in each section that doesn't fit otherwise, and the other sections keep theirs.
  A doubling that's played once keeps a link if it had any. If it had two, one counts as dropped.
- **Links.** A link's two pitches include their bends, so the link in `7b9 p5` is dropped if the first
  note is agreed as a plain `7`. A hammer or pull that was written with an open string isn't kept
  between two fretted notes over 5 frets apart. Refingering keeps as many links as it can find a way
  to, following the best 64 fingerings at each note. A link may stretch the hand from 3 frets to 5, but
  never puts notes out of reach.
- **Time.** A join only gets 504 in a contrived tuning, or for a song near the size limit whose notes
  all ring into each other and have to be refingered. The search for a better tablature stops 8 seconds
  into a request, so a song that's too slow to search may be served differently when the server is
  busy. The tablature that's found first is in the commonest tuning that can play the song, keeps every
  doubling that fits, and fills a gap at a section's end like any other. It moves notes for the sake of
  a link only in a run during which nothing else sounds, and avoids a slip only by picking another
  candidate.
