# Reviews

## 2027-01-09, after short repeats
**No bug found.**

### What I tried, on the built server
- 2,400 random songs with up to ten players, ten tunings, five time signatures, disputes,
  doublings, bends, links, ringing notes and short repeats. About 6,700 tablatures matched a separate
  model in their notes, stops, dropped links and text. Nothing panicked.
- 1,200 two-player songs with short repeats. The hand moved as little as under any other choice.
- Bad entries in an order, misspelled and repeated fields, notes at the edge of each limit, odd titles
  and names, paging through 600 tasks, and the limits on claims and requests.
- Strangers, a dismissed editor, members who leave, a repeated request, ten claims at once, versions
  racing a new outline or a deletion, and a kill during writes. Nothing that got 201 was lost.
- The largest inputs. Reshaping 1,000 sections took 0.2 s, a tangled order of 500 took 0.8 s, and ten
  claims on the largest disputes were listed in 0.3 s. Dense ten-player songs with up to eight stops
  in each section took about 3 s. 80 slow joins at once all got 200, and didn't hold up a write.

### For the owner to decide
The program does each of these, and none breaks a rule. But they could hurt a user. Players use
standard tuning unless it says otherwise.

1. **One player's slip can be served as a chord that no hand can reach, with no warning.** Ann sends
   string 6 fret 1 with string 5 fret 20. Bo sends the same pitches as string 6 fret 1 with string 1
   fret 1. The tablature has Ann's 19-fret stretch, and `out_of_reach` is `[]`, since any stretch that
   one player wrote is trusted. Should there be a limit, or should the narrower version win a tie?
2. **A complete song can have no tablature until the reader guesses a tuning.** Both players send one
   section in DADGAD as string 6 open, and another in standard as string 1 fret 24. The song is
   `complete`, and its tablature is 409 `unplayable`. Drop D plays it, but the message doesn't say so.
3. **The hand can jump needlessly after a short repeat.** High is string 4 fret 17, and low is the same
   G on string 1 fret 3. The order is `intro`, `verse`, `verse:3`, `end`, and Ann and Bo both send high
   for the intro and the end. For the verse's four measures, Ann sends only low in measure 3, and Bo
   low in measure 1 and high in measure 3. Cy settles measure 1 with high. Measure 3 is served low, 14
   frets from the end, though Bo's agreed reading is high. The ticket's "as if the repeat were whole"
   allows it, but an earlier ticket had the same jump mended at a section's last measure.
4. **A note that's ringing at a stop is cut short with no warning.** One at tick 1440 with length 1920
   has length 480 in a repeat that stops after its measure. This is the open question in NOTES.md.
5. **The only admin can delete their own account.** `DELETE /me` gets 204. Then nobody can appoint an
   editor, and a restart with the same `ADMIN_NAME` doesn't bring them back. Anyone can join as `admin`,
   with a player's role. The server library's cure is to start with a new name, which README.md
   doesn't say.
6. **A join can run out of time in a real tuning.** 1,000 measures of 192 ringing notes, settled by ten
   players and asked for in F#1 B1 E2 A2 D3 G3 B3 E4, get 504, as NOTES.md warns. With 24 notes in a
   measure it takes 8 s. An ordinary song of 128 ringing measures takes about half a second.

I also saw three gaps that the owner has already accepted: a second account can confirm its owner's
work, a claim can be kept for ever by releasing it and taking it again, and one tick is a dispute.
