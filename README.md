# One Song, Many Transcribers

A guitar transcription queue, as an HTTP service. A member requests a song, and an editor outlines
its sections. Two players transcribe each section, in any tuning, and measures where they sound
different notes go to another player. Once all are agreed, the service joins them into one
tablature with credits, picking the versions that need little hand movement at the joins.

## Running it

    stet build
    ADMIN_NAME=admin ADMIN_PASSWORD='a long password' tmp/main

It listens on `HOST`:`PORT` (127.0.0.1:8080), and keeps its data in the folder `DATA` (data/).
Then, in another shell:

```sh
api=127.0.0.1:8080
field() { python3 -c "import json, sys; print(json.load(sys.stdin)['$1'])"; }
token() { curl -s $api/$1 -d "name=$2&password=a+long+password" | field token; }
call() { who=$1 route=$2; shift 2; curl -s -H "Authorization: Bearer $who" $api$route "$@"; echo; }
admin=$(token login admin) ann=$(token join ann) bo=$(token join bo)

song=/songs/$(call $admin /songs --json '{"title": "Two Notes", "artist": "Anon"}' | field id)
call $admin $song/outline -X PUT --json '{"order": ["riff", "riff"],
  "sections": [{"name": "riff", "measures": 1, "beats": 4, "beat_unit": 4}]}'

# Ann is in standard tuning and Bo in drop D. Both play G2 and then C3.
for player in $ann $bo; do call $player $song/sections/riff/claim -X POST; done
call $ann $song/sections/riff/versions --json '{"tuning": "E2 A2 D3 G3 B3 E4", "measures": [
  {"number": 1, "notes": [{"tick": 0, "length": 960, "string": 6, "fret": 3},
                          {"tick": 960, "length": 960, "string": 5, "fret": 3}]}]}'
call $bo $song/sections/riff/versions --json '{"tuning": "D2 A2 D3 G3 B3 E4", "measures": [
  {"number": 1, "notes": [{"tick": 0, "length": 960, "string": 6, "fret": 5},
                          {"tick": 960, "length": 960, "string": 6, "fret": 10}]}]}'

call $ann $song/tablature.txt
```

To add another admin, or to replace one who's lost, restart the server with a new `ADMIN_NAME` and
its `ADMIN_PASSWORD`. The name mustn't be a member's, or have been an `ADMIN_NAME` before. Otherwise
nobody is added, and no password is reset. An admin may leave while another remains. Nobody else can
remove or dismiss one, so a lost account is still an admin, and counts as the one who remains.

## Routes

| Route | Who | What it does |
|-|-|-|
| `POST /join`, `POST /login` | anyone | Takes `name` and `password`, and returns a bearer `token` |
| `POST /logout`, `DELETE /me` | member | Logs out, or deletes the account. The last admin gets 409 `last_admin` |
| `PUT`, `DELETE /editors/:name` | admin | Appoints or dismisses an editor. An admin is one too |
| `POST /songs` | member | Requests a song |
| `GET /songs`, `GET /songs/:id` | member | Lists songs, or shows one with each section's progress |
| `PUT /songs/:id/outline` | editor | Lists the distinct sections, and their `order` with repeats |
| `DELETE /songs/:id` | editor | Deletes a song. Its requester may too, until it's outlined |
| `GET /queue` | member | Lists the sections that you could claim, disputes first |
| `POST`, `DELETE /songs/:id/sections/:name/claim` | member | Claims a section for 48 hours, or releases it |
| `GET /claims` | member | Lists your claims, with the readings that are `disputed` and `agreed` |
| `POST /songs/:id/sections/:name/versions` | claim's holder | Submits exactly the section's `open_measures` |
| `DELETE /songs/:id/sections/:name/versions` | editor | Restarts a section, dropping its versions and claims |
| `GET /songs/:id/tablature`, `tablature.txt` | member | The finished song. `?tuning=D2+A2+D3+G3+A3+D4` refingers it |
| `GET /healthz` | anyone | Says that the server is up |

The song list and the queue take `limit`, and `from`, which is the last page's `next`. An error has
an `error` code and a `message`.

An entry in an outline's `order` is a section's name, or a short repeat such as `chorus:6`, which
plays just the first 6 measures. The number is plain digits with no leading zero, from 1 to one less
than the section's measures, and every section has to be played whole somewhere in the order. Only
played measures count towards a song's 1,000.

A tuning names 4 to 8 open strings, with string 1 last. With a capo, name the pitches at the capo.
Frets go from 0 to 24. A quarter note is 480 ticks, a note's `tick` counts from the start of its
measure, and a measure's `number` counts from 1 in its section.

A note that you send may have a `pitch`, with a sharp or a flat as in a tuning, so a reading can be
sent back as it's shown. It has to be what the string and fret sound in your version's tuning, before
any bend. Any other gets 400, naming its measure, and you keep the claim.

A note may have a `bend`, which is the 1 to 4 semitones that a fretted note rises from its `pitch`.
It may have a `link`, if it's reached without picking from the note that ends on its string just as
it starts, even over a bar line. That's a `hammer` to a higher fret, a `pull` to a lower one, or a
`slide` between two different frets, neither open. Any other link gets 400, naming its measure. JSON
shows `bend` and `link` only on the notes that have them, and the text has `h7`, `p5`, `/7`, `\5`
and `7b9`.

## What to expect

- **Timing.** Lengths have to match exactly, so a difference of one tick is a dispute. No note rings
  past its section.
- **Short repeats.** One has the strings and frets of the whole section, and a note that's still
  ringing where it stops is cut off there, with no warning. In JSON it has the section's plain `name`
  and `stops_after`, and its heading is `[chorus] 4/4 (stops after measure 6)`. It warns only of the
  measures that it plays. The hand moves on from the last of those, but otherwise versions and the
  tuning are picked as if it were whole.
- **Tunings.** Unless you ask for a tuning, only those of the song's agreed readings are tried. A
  complete song may need one that none of its players used, and gets 409 `unplayable` until you ask
  for one that can play it.
- **Bends.** A bend counts as pitch, so two players have to hear the same one. Refingering never puts
  it on an open string, so a tuning that has no other place for it can't play the song.
- **Links.** Both notes of a link have to be in the version that you send. So you can't link from
  another section, or from an agreed measure when you settle a dispute. A link is fingering, and
  never causes a dispute or a clash. A measure has the links of the reading that was picked, and
  refingering keeps them where it can. One that no longer fits leaves a plain note, and its measure is
  listed in the section's `links_dropped`, and in the text as `[solo] 4/4 (links dropped: 2, 3)`.
- **Doublings.** If a song would otherwise be `unplayable`, a pitch that both players doubled is
  played once, in just the sections that need it.
- **Clashes.** A claim on a dispute shows the `agreed` measures, whose notes may ring into yours. A
  version that can't be played with them, in your tuning or any of theirs, gets 409
  `clashes_with_agreed` and the measure's number. You keep the claim, and can send another.
- **Reach.** Two fretted notes that sound together are out of reach if they're over 5 frets apart,
  unless two players whose readings of them were agreed each wrote both at least that far apart. The
  service avoids that by its choice of version and fingering, by playing one player's doublings once,
  and, unless you ask for a tuning, by using another of the players' tunings. What's left is listed in
  each section's `out_of_reach`, and in the text as `[chorus] 4/4 (measures out of reach: 1, 3)`.
- **Fingers.** A section's `too_many_fingers` lists each measure where, just as a note starts, the notes
  that are sounding need more than four fingers. An open string needs none, and notes at one fret share
  a finger, unless a string between them is sounding open or at a lower fret. The thumb isn't counted.
  In the text it comes after any other warnings, as in `[riff] 4/4 (too many fingers: 1, 3)`. It's only
  a warning, and changes no choice of version, fingering or tuning.
- **Hand movement.** Where a player's version lacks its section's first or last measure, both agreed
  readings are tried against the sections around it. The gaps between are filled by that section's
  own bar lines alone, so another mix of readings may still move the hand less. Between
  choices that move it equally, the one with more links wins.
- **Accounts.** An account is a player, under any free name. The service can't tell that two accounts
  are one person. Names can look alike, as `ann` does with a Cyrillic first letter, so a name in the
  credits may not be who it seems.
- **Limits.** A released claim may be taken again at once, and joining a song has no rate limit. A
  join, or the check for a clash, gets 504 after 10 seconds, as it may in a contrived tuning. If
  just the search for a better tablature is too slow, you get the first that was found. That may
  drop more links among notes that sound together, or leave more out of reach, and warns of both.

## What's proved

A *version* is what one player sends for a section, and a *reading* is one measure of it. A player
means an account. The list at the end says where these proofs stop.

**Versions**
- Two readings of a measure agree exactly when they have the same pitches, bends, starts and ends,
  whatever their strings, frets, links and tunings. An agreement is always between two different
  players.
- A version's notes keep the times, strings, frets, bends and links that were sent, and none is lost
  or added. Each open measure takes those that start in it, and is agreed exactly when they match an
  earlier reading.
- A version is never taken with a `pitch` that its string and fret don't sound.
- A version is only saved if it fits on one guitar's strings together with its section's agreed notes,
  in its own tuning or one of theirs. Stretch doesn't count here.
- A section shows no notes until it has two versions. Until then, its progress, what a claim on it
  shows and the reason that a claim is refused don't depend on the first version's notes. They never
  depend on which other players sent its versions.

**Who may change what, by any route**
- A version is only saved from a player who holds a claim and hasn't transcribed that section. It adds
  one reading to each open measure, under that player's name, and can't rewrite anyone else's. Once a
  measure is agreed, only the two readings that match are kept.
- A claim never goes to a player who has transcribed that section.
- Only an editor's restart undoes an agreement, and only an editor changes an outline.

**Outlines**
- An outline is only taken if every section in its order is played whole somewhere, and each short
  repeat stops before its section's end.

**The tablature's JSON**
- It plays the song's sections in the outline's order, in one tuning, with the same fingering at every
  repeat.
- A whole section has every agreed note at its agreed pitch, bend and time, and no other. Each is
  shown in the measure that it starts in.
- A short repeat has just the measures up to its stop, with the whole section's notes and warnings for
  those. The only difference is that a note which would ring past the stop ends there.
- Every link is one that the picked reading has on that note. `links_dropped` lists just the measures
  that lack one of their picked reading's links, in rising order.
- `out_of_reach` lists just the measures where a note starts out of reach of one that's sounding, in
  rising order.
- `too_many_fingers` lists just the measures where a note starts and the notes that are then sounding
  are counted as needing over four fingers, in rising order.
- A section's credits list each player with just the measures that they agreed on.

**Not proved, and only tested**
- That a good outline or version is taken, and that a song which can be played gets a tablature.
- That the tablature is a good one: that it moves the hand little, avoids what's out of reach, keeps
  any link, or gives a doubled pitch the right number of strings.
- The count of the fingers that a chord needs.
- All of the text tablature, with its stops and warnings.
- The names in the credits, and their `picked_measures`.
- Who counts as an editor, and when a claim expires.
- Reading an entry such as `chorus:6`, and the limit of 1,000 measures.
- The pitch of a string and a fret, and reading or writing a pitch's name.
- That the routes put the proved steps together correctly, and send out nothing more. Only "Who may
  change what" is proved of whole routes.

The proofs assume that Stet's store works as it says. They say nothing of what could be learned from
how long a reply takes.

## What's checked as it runs

The search for a fingering isn't proved. Every submitted version, its fingering with the agreed
notes, and every joined section goes through a proved check that no string has two notes at once,
that each string and fret sounds its pitch, and that nothing rings into the next section. It also
checks that no open string is bent, and that each link can be played as shown, between the two
pitches that its player linked.

Every saved change is checked too. A player can't make or end someone else's claim, a claim takes a
free place and is never extended, a song has just the sections that its outline plays, a short repeat
stops inside a section that's also played whole, a member has at most 100 requests waiting, and an
admin who leaves isn't the last.

## What's only tested

- Whole songs, which are drawn with mixed tunings, disputes, whole and short repeats, doubled pitches,
  bends, links and notes that ring over bar lines, and sent to the server. The notes, tuning and
  credits that it serves are compared with what was sent, and it may refuse a tuning only if no
  fingering exists, even with each doubling played once. These songs have up to 4 sections of 4
  measures.
- That a run of links during which nothing else sounds is kept if one string can take it, and that no
  candidate is refused or put out of reach by its links. That no fingering within reach keeps more
  links is tried on 200 fixed riffs of 6 notes.
- That such a song has nothing out of reach if a whole version of a player's, or the notes that both
  have, can be fingered within reach, and that it's in the commonest tuning where that's so.
- Which versions clash, and the measure that's named, against a model that follows every fingering.
- That the candidates picked move the hand least, and then serve the most links. That's measured on
  the notes of such songs, against every other choice of candidates. So is the filling of gaps in a
  player's version.
- The fingers that a chord needs, against a separate model, on such songs and on strummed ones.
- That no fingering stretches the hand less, against every other fingering of up to 8 unlinked notes.
- That the text has the JSON's strings, frets, bends, links and credits, in the same order, by
  reading it back.
- That a drawn version can be sent back as it's shown, with its pitches.
- That no route gives away a first version or a dispute's authors. Each is called in two worlds that
  differ in that secret. A second version is meant to tell whether it matches the first, so its route
  is only tried there with versions that are refused.
- Claims, their expiry and the queue, against a plain model of one section. The queue's order, the
  roles, and the pitches of strings and their names have fixed cases.
- That one admin remains when several leave at once, whatever fails.
- Races, crashes and the largest requests, in simulation, and the largest songs, on the built server.
  So are the largest changes to an outline, and the answers to a join and a version that are too slow
  to search.
