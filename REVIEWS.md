# Reviews

## 2027-01-09, at bf41bc4

### Bugs

1. **Wading into the same stream again is never a known ride, even where that gives nothing away.**
   - Input: the ticket's second maze, with the explorer on (4, 2), which is a possible start. Go west
     five times. Each step enters the `>` on (3, 2), and is carried back to (4, 2).
   - Right answer: steps 2 to 5 have `known_ride` true, and there are two fragments. The ticket says
     that a ride is repeated "when I step onto the same stream square or trapdoor again".
   - It did: `known_ride` false five times, and six fragments, all with origin (4, 2). That's a day's
     steps, and the heap of scraps that the ticket complains of.
   - NOTES.md's open question covers this case, but its reason, secrecy, doesn't apply. "A stream to
     the west pulls you east" from a floor square ends on that same square in every maze, so what was
     felt does show that it's the same ride. README.md's "nothing that you've felt says that it's the
     same" is untrue here.
2. **Two retries don't get their first reply.** This is minor: nothing is lost or done twice.
   - Input: `POST /join` twice with one `idempotency-key`. Or `PUT /duels/:id/maze` with a key, then
     `DELETE /duels/:id`, and then the same `PUT`.
   - Right answer: the first 200, since NOTES.md says "A retry gets its first reply as it was then".
   - It did: 409 `taken` for the join, though logging in works, and 404 for the maze.

### For the owner to decide

README.md or NOTES.md names each of these gaps. Each was tried, and could hurt a player.

- **Other repeats from an unjoined fragment aren't recognized.** Here the ticket does conflict with
  secrecy. With twin trapdoors side by side, five falls left six fragments. In random walks through
  random mazes, 14,681 of 25,332 repeated rides weren't recognized, counting those of bug 1.
- **A clock that ran ahead can turn a win into a draw.** After one step saved while it was 20 days fast,
  a player who got out ten real days before their rival only drew. This was on the simulated clock.
- **Guesses at `JOIN_CODE` aren't slowed.** One connection made 5,000 in a quarter of a second, so a
  well-known phrase won't keep strangers out.

### Also tried, with nothing wrong

- 4,002 random drawings of 2 to 8 squares a side, and 139,000 steps in 1,500 duels, on the built server
  against a separate model, which took NOTES.md's rule for rides. It compared which mazes are accepted,
  journals, joins, sketches, reports and `steps_left`.
- Odd terms, names, drawings, steps, gifts, cursors and joining codes, and the spread of 1,200 starts.
- A stranger on each route of a duel, a new account with a deleted member's name, and steps, gifts,
  retries and new duels sent at once.
- Six kills during 4,000 retried steps, none lost or doubled. A second server on the same data is
  refused, a linked folder works, and a log that's cut short is reported.
- 200 duels of 8 by 8 with 5,000 steps a side. A notebook, a watch and deleting the account each took
  about 30 ms.
- Data and retries saved by the builds of 78d21fa and e4bc5f5.
- On the simulated clock: an escape a second before the day ends and the rival's just after, a retry
  after nearly 30 days, and a race left for 430 days.

Not tried: a full memory or disk, and what a reply's timing gives away.

## 2027-01-09, second review, at 8623197

The code is as it was for the review above, so its findings stand.

### Bugs

1. **A known ride can put the explorer on an old scrap, and not where they landed last time.**
   - Input: the ticket's second maze, starting on the bell, (2, 1). Go east, east, south, west, west.
     Those two rides begin fragments 2 and 3. Go north, west, west, and the bell joins 3 to 1. Then go
     east, east, south, west, into the same stream square for the third time.
   - Right answer: fragment 1, at east 2, south 1. The ticket and README.md both say that a known ride
     puts you on "the fragment and the square where [you] landed last time". That was in fragment 3,
     which is now part of 1. It gives nothing away, since this stream flows straight back at the explorer.
   - It did: `known_ride` true and "find your place on your map", but in fragment 2, where the first ride
     landed. So a child is moved off their main map onto a scrap of two squares. Each further step west
     switches between fragments 1 and 2, though it ends on the same square. No mark is false.
   - It also happens where the stream doesn't flow back. From the bell, east, south, north, west, south,
     north, west, west, east, south ends in fragment 2, and not 1. There the ticket's answer may conflict
     with secrecy, as in NOTES.md's open question, but neither that nor README.md tells of this case.
   - In 300 random walks of up to 40 steps in that maze, 14 of 273 known rides did this. In the ticket's
     first maze, none of 708 did.

### For the owner to decide

NOTES.md says that a clock that ran ahead isn't forgiven, but names neither of these effects. Both were
seen on the simulated clock.

- **It can make a retry take its steps twice.** Two steps were sent with a key. The clock then ran 40 days
  fast for five minutes, while nobody played, and was put right. The player had to log in again, and their
  retry left `steps_taken` at 4. README.md says that a retry is safe for 30 days.
- **It can freeze a new race.** One that began while the clock was 20 days fast stayed on day 1 for 21
  real days after the clock was put right, so no daily steps came after the first five.

### Also tried, with no new bug

- A full memory, with `STET_MEMORY=128M`. A step with a key and a new duel got 507, and nothing was lost.
  A step with no key, a gift, logging in, giving up and leaving still worked, and so did a restart.
- A full disk over the end of a day, simulated. Steps and giving up got 507, and the maze stayed dark. The
  win was saved once there was room, and a retry across a power failure wasn't taken twice.
- Timing, over 600 requests of each kind. A gift took about 60 µs longer in a maze with 62 squares of
  stream than in one with none. A maze with one didn't show, and nor did any on a read or a refusal.
- 49 walks of 5,000 steps, most with long chains of fragments or of known rides, and deleting an account
  with 200 mazes full of streams. None took 50 ms. 40 callers watching a walk of 5,001 fragments at once
  were all answered, within 4 s.
- The data folder copied, removed and replaced while in use, and a flipped bit in the log, which stops the
  server from starting. Writes got 503 at once when it was removed. When it was swapped for a copy, one
  more step was acknowledged before the 503s began, and that step wasn't in the copy.
- Deleting an account while its rival accepts or hands in a maze, 60 times. Accepting a 201st duel, which
  leaves the invitation good. The order of duels after the clock is set back and the server restarted.
- Empty, long and reused keys, repeated and unknown JSON fields, HEAD and OPTIONS, secrets in the log, a
  stream that ends on a trapdoor, and README.md's first duel. As with bug 2 of the first review, a retried
  `POST /logout` or `DELETE /me` doesn't get its first reply, but 401.
