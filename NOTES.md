# Notes

## Rules that must always hold

1. I can never get stuck: wherever I land, I can still reach the treasure and the exit.
2. My notebook shows only what I've bumped into or felt, and all of it is true. Two of its fragments
   join only when it's certain how they fit.
3. A ride that's recognized, or that pushes me straight back, never adds a fragment to my map. Being
   pushed back never moves me to another fragment either.
4. Until I'm out or have given up, I learn nothing about my rival's maze, or where I am in it, except
   by walking. Nobody outside a duel can see or change it.
5. Once I've seen my rival's maze, I never take another step in that duel, even after a crash.
6. A report shows where the explorer really went.
7. Nobody takes more steps than the days and their rival's gifts have given them. I can take as many as
   I'm told that I have left, unless I get out or give up first, and never one more.
8. Once a duel has begun, its mazes don't change, and no step is lost or taken back.
9. We never both win, and whoever gets out on an earlier day never loses. Once I'm told that I've won,
   drawn or lost, that never changes.
10. While a joining code is set, nobody gets an account without it. While the server runs, no address
    gets more tries at the code than it has earned.

## Other rules

These are the ones that neither SPEC.md nor README.md gives.

### Walking and the map

- An explorer feels their starting square at once. Starting on a trapdoor, or landing on one from its
  twin, doesn't spring it.
- An explorer feels which way a stream flows where they step in, and nothing of the rest of the ride.
- The treasure is picked up by landing on it, and its chest stays as a landmark. Without the treasure,
  the exit is just a landmark.
- Only a landmark joins fragments, even where a clever player could work out the fit. The older fragment
  keeps its number and its coordinates, and only a ride that begins a fragment uses up a number.
- If a fragment remembers several rides from one square, as it may after a join, the one that was taken
  last, in either direction, says where the next lands. Being pushed back counts as one, so a ride into
  that square from another side then lands in the same fragment.
- A stream that ends on a trapdoor is remembered one way only. The first step onto the trapdoor that it
  dropped the explorer out of is a new ride, since its twin was never stepped onto.
- Races that began under earlier rules for rides are redrawn by today's, so their fragments may have new
  numbers.

### Steps and days

- A list that's longer than the days and gifts allow gets `too_many_steps`, which says how many steps
  are left. One that only passes the quota of 5,000 gets `journal_full`. Either is refused whole. Steps
  that follow an escape are dropped.
- The quota of steps doesn't end a race. The rival plays on, and if both reach it the race stays
  undecided.
- Gifts cost the giver nothing, and can be given once the race has begun, until the rival is out or has
  given up.
- If the clock is set back, the day never goes back past that of the last step, or to one that a win has
  closed. It can go back before a day that has only been shown, whose steps then have to wait until that
  day comes again.

### The end of a race

- A win over a rival who hasn't given up is shown once it has been saved, which is within a few seconds
  of the day's end if the server can write. Until then the winner is still `escaped`, but a step on the
  new day can't draw.
- If one player is out and the other has given up, the first has `won` at once, whichever acted first.
  If both give up, both outcomes stay `gave_up`.
- Once a player has given up, their steps, gifts to them and giving up again get `gave_up`, but they can
  still watch and give steps. Someone who's out gets `escaped`, and can't give up.
- A player who has lost may go on exploring. Losing, running out of steps or having no rival doesn't
  reveal the maze.
- A report adds nothing to a notebook. Its `shortest` and `steps_to_go` take no account of the steps that
  the explorer has left, or of their having given up.

### Leaving

- An invitation works once, and lasts until its host leaves.
- Leaving a duel doesn't end its race. The rival plays on, can still watch the whole walk, and has to get
  out to win. Leaving before the race abandons the duel. A duel is deleted once both have left.
- Deleting an account counts as leaving each of its duels. If the server's memory is full, a member who
  has dozens of them may get 507, and has to leave some first.

### Keys and joining

- A retry's first reply is as it was then, even if that has an old `steps_left`, names a rival who has
  since left, or tells of a ride by earlier rules. A member may use 100,000 keys in 30 days.
- The joining code can be used any number of times. With none set, any `code` is ignored. Either way, one
  address may make up to 600 accounts an hour, each with its own quotas.
- A join whose body can't be read uses up a try, but one that gets 429 doesn't. Changing the server's date
  earns no tries.
- For tries, an IPv6 /48 is one address. The server counts them for 100,000 addresses at once. Beyond
  that, new addresses share counts, so one may be refused early, or have its ten again once there's room.
- Nothing stops a member from using the joining code as their name, which is then saved and shown.
