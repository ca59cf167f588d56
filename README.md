# Mazes in the Dark

An HTTP service for a correspondence maze duel. Two players each draw a small maze, and are then
dropped somewhere in the other's. They send a few steps a day, and hear only what they bump into or
feel. The service keeps each one's map in fragments, and joins two when they share a landmark.
Whoever brings the treasure to the exit on the earlier day wins. Each can watch the other in the maze
that they built, and sees the other's maze once they're out or have given up.

## Running it

    stet build
    tmp/main

It listens on 127.0.0.1:8080 and saves to data/. HOST, PORT and DATA change those.

**Before you open the server to the internet, set `JOIN_CODE`.** Otherwise anyone can sign up, and
strangers can fill its memory.

    JOIN_CODE='some words that only we know' tmp/main

`POST /join` then needs that exact `code` beside `name` and `password`, or it gets 403 `wrong_code`.
Choose your own, and make it hard to guess. With fewer than 12 characters, the server won't start. Only
joining needs the code, so you can change it or remove it at any restart, and everyone who has joined
stays in.

An address may send ten wrong or missing codes, and earns one more try every six minutes, up to ten. With
no try left, each of its joins gets 429 `too_many` and a `retry-after`, even with the right code. A right
code uses up no try, and a restart forgets the count. Behind a proxy, set `STET_BEHIND_PROXY=https` (or
`http`), or else all callers share the proxy's address, and one stranger can use up everyone's tries.

**The server's clock must be right.** It can't tell a fast clock from days that really passed, so it trusts
it. If the clock runs weeks ahead, putting it right doesn't undo these:

- **A win can become a draw.** A race in which a step or a win was saved meanwhile stays on that later day
  until it really comes. So someone who gets out ten days before their rival may only draw.
- **A new race stalls.** One that began meanwhile stays on day 1, and gives no more daily steps, until the
  clock has caught up with it.
- **A retry can be done twice.** A key is forgotten once the clock says that it's 30 days old, so a list of
  steps that's retried after that is taken again.

## A first duel

This is for a server with no `JOIN_CODE`.

```sh
api=127.0.0.1:8080
field() { python3 -c "import json, sys; print(json.load(sys.stdin)['$1'])"; }
join() { curl -s $api/join --json "{\"name\": \"$1\", \"password\": \"a long password\"}"; }
mum="Authorization: Bearer $(join mum | field token)"
kid="Authorization: Bearer $(join kid | field token)"

code=$(curl -s $api/duels -H "$mum" \
  --json '{"width": 4, "height": 3, "guest_extra_steps_per_day": 3}' | field invitation)
duel=$api/duels/$(curl -s $api/invitations/accept -H "$kid" \
  --json "{\"invitation\": \"$code\"}" | field id)

# Each would draw their own, of course.
maze='{"drawing": [
  "+---+---+---+---+",
  "| T   >   v | 1 |",
  "+   +---+   +   +",
  "|       | W |   |",
  "+---+   +   +---+",
  "| 1           X |",
  "+---+---+---+---+"]}'
curl -s -X PUT $duel/maze -H "$mum" --json "$maze"
curl -s -X PUT $duel/maze -H "$kid" --json "$maze"

curl -s $duel/gifts -H "$mum" --json '{"steps": 2}'
curl -s $duel/steps -H "$kid" --json '{"steps": ["west", "north", "east", "south"]}'
curl -s $duel/notebook -H "$kid" | python3 -m json.tool
```

Each step comes back with a story, such as "Splash! A stream to the east pulls you east, and you wash
up somewhere. You hear the drip of a well."

## Mazes and maps

North is up. A wall is `---` or `|`, and the outer wall has no gaps.

| Symbol | Square |
|-|-|
| `T` `X` | The treasure and the exit. A maze has one of each, and both are landmarks |
| `B` `M` `S` `W` | A bell, a mushroom, a statue and a well: landmarks, at most one of each |
| `^` `>` `v` `<` | A stream. It carries you along its arrows to dry land, and may not flow into a wall or in a circle |
| `1` to `9` | A trapdoor. It drops you onto the one other trapdoor with its number |

A maze is refused, with the square at fault, unless the treasure and the exit can be reached from
every square that isn't a stream.

A ride on a stream or a trapdoor begins a new fragment of your map, unless it pushes you straight back
or your notebook recognizes it. In a fragment's sketch, `@` is you, `O` is a trapdoor, `?` is a square that
you haven't felt, and dots are a side that you haven't tried. These are two fragments, before a landmark
has joined them:

    +...+...+      +...+
    : T   > :      : W :
    +   +...+      +   +
    |   : ? :      :@  :
    +...+...+      +...+

A stream that flows straight back at you leaves you on the square that you stepped from, in the same
fragment, even the first time. Its story says that you wash up "where you stood". It begins no fragment,
and joins none. But if you stepped from a trapdoor, the stream drops you through that, like any other ride.

Your notebook remembers each ride, even after a join. Step onto the same stream square or trapdoor of
your fragment again, from any side, and you're put back on the fragment and the square where it remembers
that you landed, unless you're pushed straight back. A trapdoor works both ways: the one that you tumbled
out of puts you back on the one that you stepped onto. Such a step has `known_ride` true, and its story
says "You know this ride, and find your place on your map." It adds no fragment, and joins none. Being
pushed back is remembered too, and is a known ride just when your fragment already had that ride. Another
square of the same stream is a different ride.

Only what your current fragment remembers counts, since anything more could tell you where you are. That
has two limits:

- **A repeat may go unrecognized.** If you come to the same square in a fragment that doesn't have that
  ride yet, it's a new ride.
- **A known ride may land on an older scrap.** It lands where your fragment remembers, even if that square
  is also on your main map, and another ride has left you there since.

Races that began under earlier rules for rides carry on. Their notebooks and journals are redrawn by
these rules, so their fragments may have new numbers.

## Watching and the reveal

`GET /duels/:id/watch` gives a report of your rival's walk through your maze. `GET /duels/:id/reveal`
gives the same report of your own walk through theirs, but gets 409 `still_dark` until you're out or
have given up. This explorer has taken one step, south:

```json
{
  "start": {"column": 2, "row": 2},
  "position": {"column": 2, "row": 3},
  "shortest": 5,
  "steps_to_go": 6,
  "drawing": [
    "+---+---+---+---+",
    "| T   >   v | 1 |",
    "+   +---+   +   +",
    "|      .| W |   |",
    "+---+   +   +---+",
    "| 1  @ .      X |",
    "+---+---+---+---+"],
  "has_treasure": false,
  "fragments": [{
    "number": 1,
    "you_are_at": {"east": 0, "south": 1},
    "sketch": ["+...+", ":   :", "+   +", ":@  :", "+...+"],
    "squares": [
      {"at": {"east": 0, "south": 0}, "ground": "floor", "walls": [], "openings": ["south"]},
      {"at": {"east": 0, "south": 1}, "ground": "floor", "walls": [], "openings": []}],
    "origin": {"column": 2, "row": 2}}],
  "journal": [{
    "step": "south", "felt": "walked", "onto": "floor", "joined_fragments": false,
    "known_ride": false, "story": "You walk south.",
    "position": {"column": 2, "row": 3}}]
}
```

It's the explorer's notebook with the truth added. Squares count from 1 at the north-west corner. A
step's `position` is where it ended, and a fragment's `origin` is its east 0, south 0. `shortest` is the
fewest steps that get out with the treasure from `start`, and `steps_to_go` is the fewest from
`position`. In the drawing, `@` is the explorer, and `.` marks the start and wherever a step ended.

**A revealed maze is no longer a secret.** If you hand it in again in another duel, or it's already in
one, a rival who has seen it knows the way. Draw a new one each time.

## Routes

| Route | Does |
|-|-|
| `POST /join`, `POST /login` | Take a `name` and a `password`, and return the `token` that the rest need. Joining also takes the `code`, if `JOIN_CODE` is set |
| `POST /logout`, `DELETE /me` | End the session, or delete the account. After ten minutes, that needs the `password` |
| `POST /duels` | Starts a duel, and returns its `invitation`. It may set `width` and `height` (2 to 8, or else 4), `steps_per_day` (1 to 50, or else 5) and `guest_extra_steps_per_day` (0 to 50, or else 0) |
| `POST /invitations/accept` | Makes you the guest of the duel that has this `invitation` |
| `GET /duels` | Lists your duels, newest first. Pass a page's `next` as `?from=` |
| `GET /duels/:id` | Shows its `status`, your maze, and in `race` the day, your `steps_left` and the `outcome` |
| `PUT /duels/:id/maze` | Hands in or replaces your `drawing`. The race begins once both are in |
| `POST /duels/:id/steps` | Takes 1 to 100 `steps`, and says what you felt |
| `GET /duels/:id/notebook` | Shows your `fragments`, and the `journal` of your steps |
| `GET /duels/:id/watch` | Gives a report of your rival's walk through your maze. It's free, and they aren't told |
| `GET /duels/:id/reveal` | Gives a report of your own walk, once you're out or have given up |
| `POST /duels/:id/gifts` | Gives your rival 1 to 50 extra `steps` |
| `POST /duels/:id/give-up` | Ends your walk for good, and shows the duel |
| `DELETE /duels/:id` | Leaves the duel, which isn't giving up |

A `status` is `waiting_for_your_maze`, `waiting_for_rival`, `racing` or `abandoned`. An `outcome` is
`exploring`, `escaped` (your rival has the rest of the day to draw), `won`, `drawn`, `lost` or `gave_up`
(which turns into `lost` if your rival gets out). `gave_up` and `rival_gave_up` say who has given up.
`steps_left` is how many steps you could take now: what your days and gifts leave you, but no more than
the quota of 5,000 leaves you, and 0 once you're out or have given up.

A refusal has an `error` code and a `message`. Send an `idempotency-key` header to make a retry safe
for 30 days, which is as long as a login lasts. The retry gets the first reply, even if you've since left
the duel. NOTES.md has the finer rules.

A key doesn't cover joining, logging in, logging out or deleting an account. If such a reply is lost:

| After | Do this |
|-|-|
| `POST /join` | Send it again. If that gets 409 `taken`, the first may have worked, so log in with that name and password. If you can't, the name is someone else's |
| `POST /login` | Log in again, and use the new token |
| `POST /logout` | Send it again. A 401 means that the session has already ended |
| `DELETE /me` | Send it again. A 401 means that the account is gone or the session has ended, so try to log in. If you can, delete it again |

## What's proved, and what isn't

Each item says what's proved, and then where that proof stops. These limits are shared:

- All but the last three items are proved of the game's code, and not of the routes that call it. It's only
  tested that a route passes on the caller's own side, what they sent and the server's time, and that it
  sends back just the game's answer. So all JSON, stories, sketches and drawings in replies are only tested.
- It's only tested that days are counted from when the second maze came in.
- No proof rules out a panic, and all take the server's libraries on trust.

The rules:

- **A step goes as drawn.** A maze has the symbols and walls of its drawing, and a step ends just where
  those walls, arrows and trapdoors say. That a stray character is refused is only tested.
- **Nobody gets stuck.** In an accepted maze, the treasure and the exit can be reached from every square
  that isn't a stream, and an explorer never stops on a stream. The quota of 5,000 steps can still end a
  walk. That no fair maze is refused is only tested.
- **The start is random.** One draw picks it, with equal chances, from the squares that aren't a stream
  or the treasure. That the race then begins there, with a separate draw for each player, is only tested.
- **A notebook's map is true.** Every mark was felt by its explorer, is true of the maze, and is in the
  right place in its fragment. A join is right in every maze that could have felt the same. That nothing
  felt is left out, that a shared landmark always joins, and that the journal tells each step rightly, are
  only tested.
- **A known ride is real.** A step is a known ride only if you've stepped onto that very square before,
  or fallen out of it from its twin. It puts you on your true square of a fragment that you already have,
  and adds or joins none. It never changes where you end up, or whether you get the treasure or get out.
  That a repeat is recognized when your fragment has that ride, and puts you where that fragment
  remembers, is only tested. From any other fragment, a repeat isn't recognized.
- **Being pushed back keeps your map whole.** If you step into a stream that flows straight back, and end
  where you stood, you keep your fragment and your place in it. No fragment is added, joined or given a
  number. That the ride is remembered is only tested.
- **You learn only by walking.** Until you're out or have given up, the reveal is refused. If your steps
  would have felt the same in another maze, or from another start, you get the same standing, notebook,
  journal and refusals. Nor do those show where your rival is, until they're out. Watching shows your own
  maze and your rival's walk, and nothing of their maze or where you are in it. How long a reply takes
  isn't hidden. These proofs are in src/secrecy/.
- **The reveal comes only after your last step.** Once you can see your rival's maze, you never take
  another step in that duel. You could still meet the same maze in another duel. That a crash can't undo
  the end of your walk after a reveal is only tested.
- **A report is true.** It has the explorer's own notebook and journal, and their real maze, start and
  position. Each step ends where the maze says. Each fragment's origin is where it began, and its marks
  are true of the maze from there. `shortest` and `steps_to_go` are the fewest steps that get out with
  the treasure.
- **Steps are rationed.** Each player explores the other's maze, with the daily allowance that the
  terms give them. Nobody has taken more steps than their days and gifts add up to, and nobody can give
  steps to themselves.
- **You can take the steps that you're told of.** A list of steps is accepted if it's no longer than your
  `steps_left` at that moment, and is otherwise refused. The number then falls by as many, or to 0 if you
  get out. It's never negative, and neither your rival nor a clock that goes forward can lower it.
- **The earlier escape wins.** You're out on the day that a step of yours brings the treasure to the
  exit. The earlier day wins, the other player is told that they lost, and the same day is a draw. If your
  rival has given up, you win by getting out. A win, a draw or a loss that has been told never changes,
  whatever the clock does. But a clock that once ran ahead can make several real days count as one, as
  "Running it" explains. That the server declares a win when its day ends is only tested.
- **A duel only goes forward.** On every route, only its players change a duel, and once its race has
  begun, its mazes stay as they are and no step is taken back. Nobody can give up for their rival, or undo
  giving up. Those are checked on every write too. That a guest needs the right invitation is only tested.
- **Nobody joins without the code.** If `JOIN_CODE` has a value, `POST /join` makes an account only for
  a request whose `code` is exactly that, and no other route makes one. That the right code is accepted,
  that a refusal hides which names are taken, and that a short or empty code stops the server, are only
  tested.
- **Every guess at the code costs a try.** A join's code is compared with `JOIN_CODE` only after a try has
  been taken for it, and only the right code gets that back. That each address has its own ten tries,
  earns one every six minutes, and can't get more by sending guesses at once, is only tested.

Checked at run time, and not proved: that a member has at most 200 duels.

Only tested: signing in, that the joining code stays out of replies, the log and the saved data, that
outsiders see nothing of a duel, that a deleted account is out of its duels at once, that requests sent
at once don't undo each other, that a retry gets its first reply, and that a crash or a retry neither
loses an acknowledged step nor takes it twice.
