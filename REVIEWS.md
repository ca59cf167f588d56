# Reviews

## 2027-01-09, at bf41bc4

### Bugs

1. **Wading into the same stream again is never a known ride, even where that gives nothing away.**
   - Input: the ticket's second maze, with the explorer on (4, 2), which is a possible start. Go west
     five times. Each step enters the `>` on (3, 2), and is carried back to (4, 2).
   - Right answer: steps 2 to 5 have `known_ride` true, and there are two fragments. The ticket says
     that a ride is repeated "when I step onto the same stream square or trapdoor again".
   - It did: `known_ride` false five times, and six fragments, all with origin (4, 2). That's a day's
     steps, and the heap of scraps that the ticket complains of.
   - NOTES.md's open question covers this case, but its reason, secrecy, doesn't apply. "A stream to
     the west pulls you east" from a floor square ends on that same square in every maze, so what was
     felt does show that it's the same ride. README.md's "nothing that you've felt says that it's the
     same" is untrue here.
2. **Two retries don't get their first reply.** This is minor: nothing is lost or done twice.
   - Input: `POST /join` twice with one `idempotency-key`. Or `PUT /duels/:id/maze` with a key, then
     `DELETE /duels/:id`, and then the same `PUT`.
   - Right answer: the first 200, since NOTES.md says "A retry gets its first reply as it was then".
   - It did: 409 `taken` for the join, though logging in works, and 404 for the maze.

### For the owner to decide

README.md or NOTES.md names each of these gaps. Each was tried, and could hurt a player.

- **Other repeats from an unjoined fragment aren't recognized.** Here the ticket does conflict with
  secrecy. With twin trapdoors side by side, five falls left six fragments. In random walks through
  random mazes, 14,681 of 25,332 repeated rides weren't recognized, counting those of bug 1.
- **A clock that ran ahead can turn a win into a draw.** After one step saved while it was 20 days fast,
  a player who got out ten real days before their rival only drew. This was on the simulated clock.
- **Guesses at `JOIN_CODE` aren't slowed.** One connection made 5,000 in a quarter of a second, so a
  well-known phrase won't keep strangers out.

### Also tried, with nothing wrong

- 4,002 random drawings of 2 to 8 squares a side, and 139,000 steps in 1,500 duels, on the built server
  against a separate model, which took NOTES.md's rule for rides. It compared which mazes are accepted,
  journals, joins, sketches, reports and `steps_left`.
- Odd terms, names, drawings, steps, gifts, cursors and joining codes, and the spread of 1,200 starts.
- A stranger on each route of a duel, a new account with a deleted member's name, and steps, gifts,
  retries and new duels sent at once.
- Six kills during 4,000 retried steps, none lost or doubled. A second server on the same data is
  refused, a linked folder works, and a log that's cut short is reported.
- 200 duels of 8 by 8 with 5,000 steps a side. A notebook, a watch and deleting the account each took
  about 30 ms.
- Data and retries saved by the builds of 78d21fa and e4bc5f5.
- On the simulated clock: an escape a second before the day ends and the rival's just after, a retry
  after nearly 30 days, and a race left for 430 days.

Not tried: a full memory or disk, and what a reply's timing gives away.
