# Notes

## Rules that must always hold

1. I can never get stuck: wherever I land, I can still reach the treasure and the exit.
2. My notebook shows only what I've bumped into or felt, and all of it is true. Two of its fragments
   join only when it's certain how they fit.
3. A ride that's recognized, or that pushes me straight back, never adds a fragment to my map. Being
   pushed back never moves me to another fragment either.
4. Until I'm out or have given up, I learn nothing about my rival's maze, or where I am in it, except
   by walking. Nobody outside a duel can see or change it.
5. Once I've seen my rival's maze, I never take another step in it, even after a crash.
6. A report shows where the explorer really went.
7. Nobody takes more steps than the days and their rival's gifts have given them. I can take as many as
   I'm told that I have left, unless I get out or give up first, and never one more.
8. Once a duel has begun, its mazes don't change, and no step is lost or taken back.
9. We never both win, and whoever gets out on an earlier day never loses. Once I'm told that I've won,
   drawn or lost, that never changes.
10. While a joining code is set, nobody gets an account without it. While the server runs, no address
    gets more tries at the code than it has earned.

## Other rules

- Whoever brings the treasure to the exit on the earlier day wins. The same day is a draw, so that a
  time zone doesn't decide it.
- Unused steps carry over, since a parent may spend a day on a plane.
- Either player may give the other steps, and nobody can give them to themselves. The service doesn't
  know who the child is.
- Only a landmark joins fragments, even where a clever player could work out the fit. A recognized ride
  joins nothing, and uses up no fragment number.
- A ride is recognized when the explorer steps, from any side, onto a square of their current fragment
  from which they've ridden before, or onto a trapdoor of it that they fell out of after stepping onto its
  twin. That includes the rides of any fragment that has been joined to it. Any other ride begins a new
  fragment, even one from another square of the same stream, unless it pushes the explorer straight back.
- An explorer is pushed straight back only if the square that they step into flows at them. A stream that
  winds round to where they stood is like any other, since to say so would break rule 4.
- Being pushed back is remembered as the latest ride from that square, so a ride into it from another
  side then lands in the same fragment.
- A stream that ends on a trapdoor is remembered one way only. The first step onto the trapdoor that it
  dropped the explorer out of is a new ride, since its twin was never stepped onto.
- If a join shows that two remembered rides are the same, the one that was taken last, in either
  direction, says which fragment the next one lands in.
- Races that began under earlier rules for rides are redrawn by today's, so their fragments may have new
  numbers.
- A day is 24 hours, counted from when the second maze came in. If the clock is set back, the day
  never goes back past that of the last step, or to one that a win has closed. It can go back
  before a day that has only been shown, whose steps then have to wait until that day comes again.
- A clock that ran ahead isn't forgiven. A step or a win that's saved while it's 20 days fast moves that
  race on by 20 days for good. Both players get those days' steps, and two escapes in the next 20 real
  days are a draw. A race that begins then stays on day 1 for 21 real days, and keys age by that clock too.
- A reply's timing isn't hidden. A write can take a little longer in a maze that's mostly streams.
- A win over a rival who hasn't given up is shown once it has been saved, which is within a few seconds
  of the day's end if the server can write. Until then the winner is still `escaped`, but a step on the
  new day can't draw.
- An explorer starts on a random square that isn't a stream or the treasure, and feels it at once.
  Starting on a trapdoor, or landing on one from its twin, doesn't spring it.
- A stream that ends on a trapdoor drops the explorer through it.
- An explorer feels which way a stream flows where they step in, and nothing of the rest of the ride.
- The treasure is picked up by landing on it, and its chest stays as a landmark. Without the treasure,
  the exit is just a landmark.
- A bump costs a step. A list of more steps than are left is refused whole, and steps that follow an
  escape are dropped.
- When two fragments join, the older keeps its number and its coordinates.
- A player who has lost may go on exploring. The rival's maze is revealed as soon as they're out or have
  given up. Until then they get `still_dark`, even if they've lost, have no steps left or have no rival.
- A player can watch their rival's whole walk once the race has begun, even if the rival has left or
  deleted their account. It costs no step, and the rival isn't told. A report adds nothing to a notebook.
- A report's `shortest` and `steps_to_go` take no account of the steps that the explorer has left, or of
  their having given up.
- Giving up is for good. That player's steps, gifts to them and giving up again get `gave_up`, but they
  can still watch and give steps. Someone who's out gets `escaped`, and can't give up.
- Whoever gives up has `lost` once their rival is out, and that rival has `won` at once, whichever acted
  first. If both give up, both outcomes stay `gave_up`.
- Rules 4 and 5 are about one duel. Nothing stops a builder from using a revealed maze in another.
- Gifts cost the giver nothing, and can be given once the race has begun, until the rival is out or has
  given up.
- An invitation works once, and lasts until its host leaves.
- Leaving a duel, or deleting the account, isn't giving up and doesn't end a race: the rival plays on,
  and still has to get out to win. Before the race, it abandons the duel. A duel is deleted once both
  have left.
- Deleting an account leaves all its duels at once. If the server's memory is full, a member who has
  dozens of them may get 507, and has to leave some first.
- A retry of a write to a duel gets its first reply as it was then, even if that has an old `steps_left`,
  names a rival who has since left, is of a duel that the caller has left, or tells of a ride by earlier
  rules. Each new request needs a new key, and a member may use 100,000 keys in 30 days.
- A key doesn't cover joining, logging in, logging out or deleting an account. A retried join gets 409
  `taken`, a retried login gets a new token, and a retried logout or deletion gets 401.
- While `JOIN_CODE` is set, a join whose `code` is missing or differs at all gets 403 `wrong_code`,
  whatever its name and password, if its address has a try left. The code can be used any number of
  times. With none set, any `code` is ignored. Either way, one address may make up to 600 accounts an
  hour, each with its own quotas.
- A join whose body can't be read uses up a try. One that gets 429 doesn't, and nor does one that has the
  right code but a taken name or a bad password. Changing the server's date earns no tries.
- For tries, an IPv6 /48 is one address. The server counts them for 100,000 addresses at once. Beyond
  that, new addresses share counts, so one may be refused early, or have its ten again once there's room.
- A `JOIN_CODE` of fewer than 12 characters, even none, stops the server from starting.
- Setting, changing or removing the joining code affects no account, session or duel. The server never
  puts it in a reply, the log or the saved data, but doesn't stop a member from using it as their name.
- Quotas: 200 duels for a member, and in one duel 5,000 steps and 5,000 gifted steps for an explorer.
- The quota of steps doesn't end a race. The rival plays on, and if both reach it the race stays
  undecided.
- A list that's longer than the days and gifts allow gets `too_many_steps`, which says how many steps
  are left. One that only passes the quota gets `journal_full`.
