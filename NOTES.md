# Notes

## Open questions
None.

## Rules that must always hold
1. Versions with the same pitches and timing agree, whatever their fingering or tuning, and no others do.
   A bend counts as pitch, and a link as fingering.
2. Nobody confirms their own work: it takes two different players to agree on a measure, and a
   disputed measure goes to someone who hasn't transcribed that section.
3. An agreed measure stays as it was agreed, unless an editor restarts its section.
4. A repeated section is transcribed once, and appears the same at every repeat. A short repeat has
   just its first measures, with the strings and frets that they have when it's played whole.
5. The joined song never puts two simultaneous notes on one string.
6. The joined song never changes an agreed pitch, and never drops, adds or moves a note in time.
   A short repeat only leaves out what would sound after its stop. A note that's ringing there is cut
   off, with no warning.
7. Only editors outline songs, and only the player who holds a claim submits for it.
8. A tablature has notes out of reach in exactly the measures that it warns of for that, and likewise
   for notes that need more than four fingers.
9. No version is saved that can't be played with its section's agreed notes.
10. A song that can be played is never refused for its stretches or its links, or for the time that
    it takes to look for better ones.
11. The tablature has every agreed bend, on a fretted note, and no other.
12. Every link that's served was written by the picked player and can be played as shown. Every one
    of theirs that's left out is warned of.
13. The rules on bends and links change nothing in the tablature of a song without any, apart from
    its empty `links_dropped`.
14. The rules on short repeats change nothing in the tablature of a song without any.
15. Every section is played whole somewhere in its song, and a short repeat stops before its
    section's end.
16. The rule on slips changes nothing in the tablature of a song in which nobody wrote a stretch over
    5 frets. The count of fingers changes nothing in any tablature, apart from its own warning.
17. No request leaves the service without an admin.

## Other rules
- A measure is agreed as soon as any two players match, however many others differ.
- A pitch that's doubled on two strings, with the same start, end and bend, agrees with the single
  note. If only one of the two players doubled it, it's played once where no version fits otherwise.
  So are all of a section's such doublings, if it takes that to give it a candidate within reach.
- A pitch that both players doubled is played once only if the song would otherwise be `unplayable`:
  in the reader's tuning, or with none asked for, in all of its players'. Then every doubling is
  played once in each section that doesn't fit otherwise, and the other sections keep theirs.
- A doubling that's played once keeps a link if it had any. If it had two, one counts as dropped.
- Lengths have to match exactly, so two players who let a chord ring for different times are in
  dispute. A note may ring over the bar lines inside its section, and never past its end.
- An account is a player, under any free name. The service can't tell that two accounts are one
  person, so someone who joins again can confirm their own work.
- A note belongs to the measure that it starts in. A silent measure is sent with no notes.
- A section has one time signature, which is 4/4 unless the outline gives another.
- A section has places for two players, who aren't shown each other's notes. A dispute has one
  place at a time. Its player sees the readings in dispute, and the earlier reading of each agreed
  measure, without their authors' names.
- A version gets 409 `clashes_with_agreed` unless its own tuning, or that of one of its section's
  agreed readings, can play it together with the agreed notes. Stretch doesn't count, a doubled pitch
  counts once, and every other refusal comes first. The message names the first measure that its own
  tuning can't get through. Nothing is saved, and the claim stays.
- That check doesn't hold up other calls, and gets 504 if it takes over 10 seconds. If the claim ends
  meanwhile and the agreed notes change, the version gets `not_claimed`, even under a new claim.
- A section that was saved with a clash stays as it is, until an editor restarts it. If its agreed
  notes clash with each other, it can still be claimed, but takes no more versions.
- A section that ten versions haven't settled is `deadlocked`, until an editor restarts it.
- A version can't be edited or withdrawn, and a claim can't be extended. But a released claim may be
  taken again at once.
- An outline can be replaced at any time. But a section that has versions has to be restarted before
  it's dropped, renamed or given another length or time signature, or its song is deleted.
- A short repeat may come before its section is first played whole.
- The joined song is in the commonest tuning among its agreed readings that leaves nothing out of
  reach, or else the commonest that can play all of it. If none can, or the reader's own can't, the
  answer is 409 `unplayable`, with a measure's number. That counts the measures that are played, up
  to where this one first is.
- A section's candidates are each agreeing player's version, with any measure that they lost or
  didn't send taken from another player. The seams that this makes count as joins too. For a gap in
  the first or last measure, each of its two agreed readings makes a candidate. The gaps between are
  filled so as to move the hand least over that section's own bar lines, at the frets as written.
  Links don't break a tie between their readings, so another mix of readings may have more links.
- Movement at a join is the distance between the lowest frets of the last fretted chord before it
  and the first after it. It's 0 if either measure has only open strings or silence.
- After a short repeat, the hand moves from the last measure played. In every other way it counts as
  whole when versions and the tuning are picked: all of its section's seams and links count, and a
  gap in the measure that it stops after is filled like any other gap between the ends.
- If any of a section's candidates has nothing out of reach, only those can be picked.
- The candidates picked have the least movement over the whole song. For an outline so tangled that
  over 1,024 partial choices matter at once, only the best 1,024 are followed.
- Between choices of candidates that move the hand equally, the one that serves more links wins,
  counting each repeat. Other ties come after that. They're settled a section at a time, and a
  version with a slip comes last.
- A refingered note stays near its written fret. Notes that sound together are kept within 3 frets,
  or the stretch that their player wrote for them if that's wider. For a slip, that's only as far as
  the other player wrote them. Failing that it's 5, and then any stretch at all, with as few frets too
  many as can be found. Where notes that ring together have over 64 fingerings, only the 64 with the
  least stretch are followed, unless those all fail.
- Refingering never puts a bent note on an open string. A tuning that has no other place for it
  can't play it, in a join or in the check for a clash.
- A link is kept only if the served notes still fit it, and have the two pitches that its player
  linked. A bend is part of those, so the link in `7b9 p5` is dropped if the first note is agreed as
  a plain `7`. A hammer or pull that was written with an open string isn't kept between two fretted
  notes over 5 frets apart.
- Refingering keeps as many links as it can find a way to, following the best 64 fingerings at each
  note. It always keeps a whole run of linked notes during which nothing else sounds, if one string
  can take it. A link may stretch the hand from 3 frets to 5, but never puts notes out of reach.
- Two fretted notes that sound together are out of reach if they're over 5 frets apart, unless two
  different players each wrote both at least that far apart. Those are players whose readings of them
  were agreed, picked or not. The warning names the measure in which the later note starts.
- A stretch that's out of reach as its player wrote it is a slip. A version that has one is refingered,
  even in its own tuning, and is still a candidate.
- A join that takes over 10 seconds gets 504. That takes a contrived tuning, or a song near the size
  limit whose notes all ring into each other and have to be refingered. Joins have no rate limit.
- The search for a better tablature stops 8 seconds into a request. The reader then gets the one that
  was found first, with its warnings, so a song that's too slow to search may be served differently
  when the server is busy. That one is in the commonest tuning that can play the song, keeps every
  doubling that fits, and fills a gap at a section's end like any other. It moves notes for the sake
  of a link only in a run during which nothing else sounds. It avoids a slip only by picking another
  version.
- Only players with an agreed measure are credited. One who leaves is "a former member", and their
  work stays.
- `DELETE /me` checks an old session's password before it answers `last_admin`.
- A song plays at most 1,000 measures with its repeats. A section has 64, and a measure 192 notes. A
  member may have 10 claims, 100 requests waiting for an outline, and 8 calls open at once.
