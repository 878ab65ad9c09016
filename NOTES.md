# Notes

## Open questions
- Should timing have to match exactly? It does today, lengths included, so two players who let a
  chord ring for different times are in dispute.
- May a note ring from one section into the next? Not today, since what follows a section can differ
  at each repeat. It may ring over the bar lines inside its section.
- Is one person with two accounts a concern? Anyone may join, and an account counts as a player.

## Rules that must always hold
1. Versions with the same pitches and timing agree, whatever their fingering or tuning, and no others do.
2. Nobody confirms their own work: it takes two different players to agree on a measure, and a
   disputed measure goes to someone who hasn't transcribed that section.
3. An agreed measure stays as it was agreed, unless an editor restarts its section.
4. A repeated section is transcribed once, and appears the same at every repeat.
5. The joined song never puts two simultaneous notes on one string.
6. The joined song never changes an agreed pitch, and never drops, adds or moves a note in time.
7. Only editors outline songs, and only the player who holds a claim submits for it.
