# One Song, Many Transcribers

This is an HTTP service that lets many guitarists transcribe one song together. It splits the song
into sections, has two players write down each one, and compares the notes that they sound. Once
they agree, it joins their work into one tablature with credits.

## How it works

1. A member requests a song.
2. An editor writes its *outline*, which lists its distinct sections and the order that they're
   played in. A section that's repeated is only transcribed once.
3. Two players each *claim* a section, and send their *version* of it: the strings and frets of its
   notes, in any tuning. One measure of a version is called a *reading*.
4. A measure is *agreed* as soon as two players' readings sound the same, however they're fingered
   and however many others differ. Otherwise it's *disputed*, and goes to another player.
5. When every measure is agreed, the service *joins* the song. It picks the readings that need little
   hand movement, and *refingers* them, which moves notes to other strings and frets where that's
   needed to play the song on one guitar.

Any member can be a player. An admin appoints the editors, and is one too.

## Running it

Build the server, and start it with a name and a password for its first admin:

    stet build
    ADMIN_NAME=admin ADMIN_PASSWORD='a long password' tmp/main

It listens on `HOST`:`PORT` (127.0.0.1:8080), and keeps its data in the folder `DATA` (data/). This
example takes a song from its request to its tablature. Run it in another shell, on a new server. It
needs curl and Python.

```sh
api=127.0.0.1:8080
field() { python3 -c "import json, sys; print(json.load(sys.stdin)['$1'])"; }
token() { curl -s $api/$1 -d "name=$2&password=a+long+password" | field token; }
call() { who=$1 route=$2; shift 2; curl -s -H "Authorization: Bearer $who" $api$route "$@"; echo; }
admin=$(token login admin) ann=$(token join ann) bo=$(token join bo)

song=/songs/$(call $admin /songs --json '{"title": "Two Notes", "artist": "Anon"}' | field id)
call $admin $song/outline -X PUT --json '{"order": ["riff", "riff"],
  "sections": [{"name": "riff", "measures": 1, "beats": 4, "beat_unit": 4}]}'

# Ann is in standard tuning and Bo in drop D. Both play G2 and then C3.
for player in $ann $bo; do call $player $song/sections/riff/claim -X POST; done
call $ann $song/sections/riff/versions --json '{"tuning": "E2 A2 D3 G3 B3 E4", "measures": [
  {"number": 1, "notes": [{"tick": 0, "length": 960, "string": 6, "fret": 3},
                          {"tick": 960, "length": 960, "string": 5, "fret": 3}]}]}'
call $bo $song/sections/riff/versions --json '{"tuning": "D2 A2 D3 G3 B3 E4", "measures": [
  {"number": 1, "notes": [{"tick": 0, "length": 960, "string": 6, "fret": 5},
                          {"tick": 960, "length": 960, "string": 6, "fret": 10}]}]}'

call $ann $song/tablature.txt
```

It prints each reply, and the last is the tablature:

```text
Two Notes - Anon
Tuning: E2 A2 D3 G3 B3 E4

[riff] 4/4
E4 |-------------------------|
B3 |-------------------------|
G3 |-------------------------|
D3 |-------------------------|
A2 |-------------3-----------|
E2 |-3-----------------------|

[riff] 4/4
E4 |-------------------------|
B3 |-------------------------|
G3 |-------------------------|
D3 |-------------------------|
A2 |-------------3-----------|
E2 |-3-----------------------|

Requested by admin
Outlined by admin
[riff] transcribed by ann, bo
```

To check the program, run `stet prove --thorough` and then `stet test --thorough --scripts`.

To add another admin, or to replace one who's lost, restart the server with a new `ADMIN_NAME` and
its `ADMIN_PASSWORD`. The name mustn't be a member's, or have been an `ADMIN_NAME` before. Otherwise
nobody is added, and no password is reset. An admin may leave while another remains. Nobody else can
remove or dismiss one, so a lost account is still an admin, and counts as the one who remains.

## Routes

| Route | Who | What it does |
|-|-|-|
| `POST /join`, `POST /login` | anyone | Takes `name` and `password`, and returns a bearer `token` |
| `POST /logout` | member | Ends that token's session |
| `DELETE /me` | member | Deletes the account. The last admin gets 409 `last_admin` |
| `PUT`, `DELETE /editors/:name` | admin | Appoints or dismisses an editor |
| `POST /songs` | member | Requests a song, by its `title` and `artist` |
| `GET /songs`, `GET /songs/:id` | member | Lists songs, or shows one with each section's progress |
| `PUT /songs/:id/outline` | editor | Lists the distinct sections, and their `order` with repeats |
| `DELETE /songs/:id` | editor | Deletes a song. Its requester may too, until it's outlined |
| `GET /queue` | member | Lists the sections that you could claim, disputes first |
| `POST`, `DELETE /songs/:id/sections/:name/claim` | member | Claims a section for 48 hours, or releases it |
| `GET /claims` | member | Lists your claims, with the readings that are `disputed` and `agreed` |
| `POST /songs/:id/sections/:name/versions` | claim's holder | Submits exactly the section's `open_measures` |
| `DELETE /songs/:id/sections/:name/versions` | editor | Restarts a section, dropping its versions and claims |
| `GET /songs/:id/tablature`, `tablature.txt` | member | The finished song. `?tuning=D2+A2+D3+G3+A3+D4` refingers it |
| `GET /healthz` | anyone | Says that the server is up |

The song list and the queue come in pages. They take a `limit` of 1 to 200, and `from`, which is the
last page's `next`. An error has an `error` code and a `message`.

### An outline

An outline has `sections` and an `order`. Each section has a `name`, a number of `measures`, and one
time signature, which is 4/4 unless you give its `beats` and `beat_unit`.

An entry in the order is a section's name, or a *short repeat* such as `chorus:6`, which plays just
the first 6 measures. The number is plain digits with no leading zero, from 1 to one less than the
section's measures. Every section has to be played whole somewhere in the order, before or after its
short repeats.

### A version

A version has a `tuning` and `measures`. A tuning names 4 to 8 open strings, with string 1 last. With
a capo, name the pitches at the capo. Each measure has a `number`, which counts from 1 in its section,
and the `notes` that start in it. A silent measure is sent with no notes.

| A note's field | What it is |
|-|-|
| `tick` | When the note starts, counted from the start of its measure. A quarter note is 480 ticks. |
| `length` | How many ticks it lasts. It may ring over bar lines, but never past the end of its section. |
| `string` | The string that it's played on. String 1 is the top line of the tablature. |
| `fret` | The fret, from 0 to 24. |
| `pitch` (optional) | What that string and fret sound in your tuning, before any bend, as in `D#4` or `Eb4`. The service shows it on every note, so a reading can be sent back as it's shown. |
| `bend` (optional) | The 1 to 4 semitones that a fretted note rises from its pitch. |
| `link` (optional) | How the note is reached without picking, from the one that ends on its string just as it starts, even over a bar line. That's a `hammer` to a higher fret, a `pull` to a lower one, or a `slide` between two different frets, neither open. |

Any other pitch or link gets 400, naming its measure, and you keep the claim. The service's JSON has
`bend` and `link` only on the notes that have them, and its text writes them as `h7`, `p5`, `/7`, `\5`
and `7b9`.

## What to expect

### As a player

- **Timing.** Lengths have to match exactly, so a difference of one tick is a dispute.
- **Bends.** A bend counts as pitch, so two players have to hear the same one.
- **Links.** A link is fingering, and never causes a dispute or a clash. Both of its notes have to be
  in the version that you send. So you can't link from another section, or from an agreed measure when
  you settle a dispute.
- **Clashes.** A claim on a dispute shows the `agreed` measures, whose notes may ring into yours. A
  version that can't be played with them, in your tuning or any of theirs, gets 409
  `clashes_with_agreed` and the measure's number. You keep the claim, and can send another.
- **Accounts.** An account is a player, under any free name. The service can't tell that two accounts
  are one person, so someone who joins again can confirm their own work. Names can look alike, as `ann`
  does with a Cyrillic first letter, so a name in the credits may not be who it seems.

### In the tablature

- **Tunings.** Unless you ask for a tuning, only those of the song's agreed readings are tried. A
  complete song may need one that none of its players used, and gets 409 `unplayable` until you ask
  for one that can play it. A bent note is never put on an open string, so a tuning that has no other
  place for it can't play the song.
- **Doublings.** A *doubling* is one pitch on two strings, with the same start, end and bend. It may
  be played once, where the guitar is short of strings or the hand can't reach it.
- **Hand movement.** Where a player's version lacks its section's first or last measure, both agreed
  readings are tried against the sections around it. The gaps between are filled by that section's
  own bar lines alone, so another mix of readings may still move the hand less. Between choices that
  move it equally, the one with more links wins.
- **Short repeats.** A short repeat has the strings and frets of the whole section, and a note that's
  still ringing where it stops is cut off there, with no warning. In JSON it has the section's plain
  `name` and `stops_after`, and its heading is `[chorus] 4/4 (stops after measure 6)`.

### Warnings

Each section of the JSON has three lists of the measures to watch out for, and a short repeat lists
only those that it plays. The text puts any that aren't empty in the section's heading, in this order:

    [riff] 4/4 (measures out of reach: 2) (links dropped: 3) (too many fingers: 1, 4)

- **`out_of_reach`.** Two fretted notes that sound together are out of reach if they're over 5 frets
  apart, unless two players whose readings of them were agreed each wrote both at least that far apart.
  The service avoids that by its choice of readings and fingering, by playing one player's doublings
  once, and, unless you ask for a tuning, by using another of the players' tunings. It warns of what's
  left, in the measure where the later note starts.
- **`links_dropped`.** A measure has the links of the reading that was picked, and refingering keeps
  them where it can. One that no longer fits leaves a plain note, and its measure is listed.
- **`too_many_fingers`.** A measure is listed if, just as a note starts in it, the notes that are
  sounding need more than four fingers. An open string needs none, and notes at one fret share a
  finger, unless a string between them is sounding open or at a lower fret. The thumb isn't counted.
  This is only a warning, and changes no choice of reading, fingering or tuning.

### Limits

A song plays at most 1,000 measures with its repeats, and a short repeat counts only those that it
plays. A section has at most 64 measures, and a measure 192 notes. A member may have 10 claims, 100
requests waiting for an outline, and 8 calls open at once. A released claim may be taken again at
once, and joining a song has no rate limit.

A join, or the check for a clash, gets 504 after 10 seconds, as it may in a contrived tuning. If just
the search for a better tablature is too slow, you get the first that was found. That may drop more
links among notes that sound together, or leave more out of reach, and it warns of both.

NOTES.md has the finer rules, such as how ties are settled.

## What's proved

These hold for every input. The proofs assume that Stet's store works as it says, and they say nothing
of what could be learned from how long a reply takes. "What's only tested" says where they stop.

**Versions**
- Two readings of a measure agree exactly when they have the same pitches, bends, starts and ends,
  whatever their strings, frets, links and tunings. An agreement is always between two different
  players.
- A version's notes keep the times, strings, frets, bends and links that were sent, and none is lost
  or added. Each open measure takes those that start in it, and is agreed exactly when they match an
  earlier reading.
- A version is never taken with a `pitch` that its string and fret don't sound.
- A version is only saved if it fits on one guitar's strings together with its section's agreed notes,
  in its own tuning or one of theirs. Stretch doesn't count here.
- A section shows no notes until it has two versions. Until then, its progress, what a claim on it
  shows and the reason that a claim is refused don't depend on the first version's notes. They never
  depend on which other players sent its versions.

**Who may change what, by any route**
- A version is only saved from a player who holds a claim and hasn't transcribed that section. It adds
  one reading to each open measure, under that player's name, and can't rewrite anyone else's. Once a
  measure is agreed, only the two readings that match are kept.
- A claim never goes to a player who has transcribed that section.
- Only an editor's restart undoes an agreement, and only an editor changes an outline.

**Outlines**
- An outline is only taken if every section in its order is played whole somewhere, and each short
  repeat stops before its section's end.

**The tablature's JSON**
- It plays the song's sections in the outline's order, in one tuning, with the same fingering at every
  repeat.
- A whole section has every agreed note at its agreed pitch, bend and time, and no other. Each is
  shown in the measure that it starts in.
- A short repeat has just the measures up to its stop, with the whole section's notes and warnings for
  those. The only difference is that a note which would ring past the stop ends there.
- Every link is one that the picked reading has on that note. `links_dropped` lists just the measures
  that lack one of their picked reading's links, in rising order.
- `out_of_reach` lists just the measures where a note starts out of reach of one that's sounding, in
  rising order.
- `too_many_fingers` lists just the measures where a note starts and the notes that are then sounding
  are counted as needing over four fingers, in rising order.
- A section's credits list each player with just the measures that they agreed on.

## What's checked as it runs

The search for a fingering isn't proved. Every submitted version, its fingering with the agreed
notes, and every joined section goes through a proved check that no string has two notes at once,
that each string and fret sounds its pitch, and that nothing rings into the next section. It also
checks that no open string is bent, and that each link can be played as shown, between the two
pitches that its player linked.

Every saved change is checked too. A player can't make or end someone else's claim, a claim takes a
free place and is never extended, a song has just the sections that its outline plays, a short repeat
stops inside a section that's also played whole, a member has at most 100 requests waiting, and an
admin who leaves isn't the last.

## What's only tested

The proofs don't show that a good outline or version is taken, that a song which can be played gets a
tablature, or that the tablature is a good one. Only "Who may change what" is proved of whole routes,
so it's also left to tests that the others put the proved steps together, and send out nothing more.

- **Whole songs** of up to 4 sections of 4 measures are drawn at random and sent to the server. They
  have mixed tunings, disputes, whole and short repeats, doublings, bends, links and notes that ring
  over bar lines. The notes and the tuning that are served are compared with what was sent, and so are
  the number of strings that a doubling gets, the names in the credits and their `picked_measures`. A
  tuning may be refused only if no fingering exists, even with each doubling played once.
- **Reach.** Such a song has nothing out of reach if a player's whole version, or the notes that both
  players have, can be fingered within reach, and it's in the commonest tuning where that's so. No other
  fingering of up to 8 unlinked notes stretches the hand less.
- **Hand movement** is measured on such songs. No other choice among the mixes of readings that are
  tried moves the hand less, or as little with more links. The filling of gaps in a player's version
  is checked in the same way.
- **Links.** A run of links during which nothing else sounds is kept if one string can take it, and no
  mix of readings is refused or put out of reach by its links. On 200 fixed riffs of 6 notes, no
  fingering within reach keeps more links.
- **The fingers** that a chord needs are compared with a separate model, on such songs and on
  strummed ones.
- **Clashes,** and the measure that's named, are compared with a model that follows every fingering.
- **The text tablature** is read back, and has to have the JSON's strings, frets, bends, links, stops,
  warnings and credits, in the same order.
- **Pitches.** The pitch of a string and a fret, and the reading and writing of its name, have fixed
  cases. A drawn version can be sent back as it's shown, with its pitches.
- **Outlines.** Reading an entry such as `chorus:6`, and the limit of 1,000 measures, have fixed cases.
- **Claims,** their expiry and the queue are compared with a plain model of one section. The queue's
  order and pages, and who counts as an editor, have fixed cases.
- **Secrets.** No route gives away a first version or a dispute's authors. Each is called in two worlds
  that differ in that secret. A second version is meant to tell whether it matches the first, so its
  route is only tried there with versions that are refused.
- **Races and crashes** are simulated. One admin remains when several leave at once, whatever fails.
- **The largest inputs.** The largest requests are sent in simulation. The built server is given the
  largest songs and changes to an outline, and a join and a version that are too slow to search.
