# Mazes in the Dark

Mazes in the Dark is a game for two people who are apart, such as a parent who travels and a child at
home. Each draws a small maze, and is dropped somewhere in the other's. They send a few steps a day, and
hear only what they bump into or feel. Whoever brings the treasure to the exit on the earlier day wins.

This program is the referee. It's an HTTP service that checks the mazes, counts the steps and draws each
player's map as they go. It has no web page, so you play by sending it JSON.

## A first duel

You need `stet`, `curl` and `python3`. Build the server and start it. It listens on 127.0.0.1:8080, where
only this computer can reach it, and saves to data/.

    stet build
    tmp/main

Run the rest in a second terminal. Replies are JSON, so begin with a helper that prints one field of a
reply, with a line for each item of a list.

```sh
api=127.0.0.1:8080
field() { python3 -c '
import json, sys
def show(value, names):
    if isinstance(value, list):
        for item in value: show(item, names)
        print()
    elif names: show(value[names[0]], names[1:])
    else: print(value)
show(json.load(sys.stdin), sys.argv[1:])' "$@"; }
```

Mum and her child each get an account.

```sh
sign_up() { curl -s $api/join --json "{\"name\": \"$1\", \"password\": \"a long password\"}"; }
mum="Authorization: Bearer $(sign_up mum | field token)"
kid="Authorization: Bearer $(sign_up kid | field token)"
```

Mum starts a duel in which her guest gets three extra steps a day, and the child accepts her invitation.

```sh
invitation=$(curl -s $api/duels -H "$mum" \
  --json '{"width": 4, "height": 3, "guest_extra_steps_per_day": 3}' | field invitation)
duel=$api/duels/$(curl -s $api/invitations/accept -H "$kid" \
  --json "{\"invitation\": \"$invitation\"}" | field id)
```

Both hand in a maze. In a real duel each would draw their own, and keep it secret. This prints
`waiting_for_rival` and then `racing`.

```sh
maze='{"drawing": [
  "+---+---+---+---+",
  "| T   >   v | 1 |",
  "+   +---+   +   +",
  "|       | W |   |",
  "+---+   +   +---+",
  "| 1           X |",
  "+---+---+---+---+"]}'
curl -s -X PUT $duel/maze -H "$mum" --json "$maze" | field status
curl -s -X PUT $duel/maze -H "$kid" --json "$maze" | field status
```

The child takes four steps and looks at their map, and Mum looks at where they really are.

```sh
curl -s $duel/steps -H "$kid" --json '{"steps": ["west", "north", "east", "south"]}' | field steps story
curl -s $duel/notebook -H "$kid" | field fragments sketch
curl -s $duel/watch -H "$mum" | field drawing
```

The start is random, so you may see something else. A child who starts just south of the treasure gets this:

```text
You bump into a wall to the west.
You walk north. You stub your toe on the treasure chest. The treasure is yours! Now for the exit.
Splash! A stream to the east pulls you east, and you wash up somewhere. You hear the drip of a well.
You walk south.

+...+...+
: T   > :
+   +...+
|   : ? :
+...+...+

+...+
: W :
+   +
:@  :
+...+


+---+---+---+---+
| T.  >   v | 1 |
+   +---+   +   +
|  .    | W.|   |
+---+   +   +---+
| 1      @ .  X |
+---+---+---+---+
```

Here a stream has carried the child off, so their map is in two fragments. Wherever they started, they have
four steps left today. Mum gives them two more, so this prints 6.

```sh
curl -s $duel/gifts -H "$mum" --json '{"steps": 2}' > /dev/null
curl -s $duel -H "$kid" | field race steps_left
```

Both now go on sending steps, until one of them has found the treasure and then the exit.

## How the game works

### Days and steps

The race begins once both mazes are in, and each day is 24 hours from then. Each player starts on a random
square that isn't a stream or the treasure. They get their steps for the day, and any that they don't use
carry over. Bumping into a wall costs a step too. Either player can give the other more steps, but nobody
can give steps to themselves.

The player who gets out with the treasure on the earlier day wins. The same day is a draw, so that a time
zone doesn't decide it. A player can also give up, and their rival then wins by getting out.

In one duel, a player can take at most 5,000 steps, and be given at most 5,000. A member can be in at most
200 duels.

### Drawing a maze

North is up. A wall is `---` or `|`, and the outer wall has no gaps.

| Symbol | Square |
|-|-|
| `T` `X` | These are the treasure and the exit. A maze has one of each, and both are landmarks. |
| `B` `M` `S` `W` | A bell, a mushroom, a statue and a well are landmarks too. A maze has at most one of each. |
| `^` `>` `v` `<` | A stream carries you along its arrows to dry land. It may not flow into a wall or in a circle. |
| `1` to `9` | A trapdoor drops you onto the one other trapdoor with its number, even if a stream brought you. |

A maze is refused, with the square at fault, unless the treasure and the exit can be reached from every
square that isn't a stream.

### Your map

Your notebook has a journal of your steps, and a map of what you've felt. When you're carried off, you
don't know where to, so the map comes in fragments. Two fragments join when they share a landmark. In a
fragment's sketch, `@` is you, `O` is a trapdoor, `?` is a square that you haven't felt, and dots are a side
that you haven't tried.

Stepping onto a stream or a trapdoor is a *ride*. The first of these that fits says what happens on your map:

1. **You're pushed back.** If the square that you step into flows straight at you, you wash up "where you
   stood", and keep your place on your map. This doesn't apply if you stood on a trapdoor, since you then
   fall through it.
2. **You know the ride.** If your current fragment remembers a ride from this very square, from any side,
   you're put where it remembers that you landed. A trapdoor that you step onto is remembered from both ends.
3. **You begin a new fragment.** That goes for any other ride, even from another square of a stream that
   you know, or on a stream that winds round to where you stood.

The first two never add or join a fragment. Every ride is remembered, even after a join, and a step has
`known_ride` true just when your fragment already had that ride.

Only what your current fragment remembers counts, since anything more could tell you where you are. That
leads to two limits:

- **A repeat may go unrecognized.** If you come to the same square in a fragment that doesn't have that
  ride yet, it's a new ride.
- **A known ride may land on an older scrap.** It lands where your fragment remembers, even if that square
  is also on your main map, and another ride has left you there since.

### Watching and the reveal

You can watch your rival in the maze that you built at any time in the race. Once you're out or have given
up, you can also see their maze, with your own walk through it. Both come as a *report*, which is the
explorer's notebook with the truth added. This explorer has taken one step, south:

```json
{
  "start": {"column": 2, "row": 2},
  "position": {"column": 2, "row": 3},
  "shortest": 5,
  "steps_to_go": 6,
  "drawing": [
    "+---+---+---+---+",
    "| T   >   v | 1 |",
    "+   +---+   +   +",
    "|      .| W |   |",
    "+---+   +   +---+",
    "| 1  @ .      X |",
    "+---+---+---+---+"],
  "has_treasure": false,
  "fragments": [{
    "number": 1,
    "you_are_at": {"east": 0, "south": 1},
    "sketch": ["+...+", ":   :", "+   +", ":@  :", "+...+"],
    "squares": [
      {"at": {"east": 0, "south": 0}, "ground": "floor", "walls": [], "openings": ["south"]},
      {"at": {"east": 0, "south": 1}, "ground": "floor", "walls": [], "openings": []}],
    "origin": {"column": 2, "row": 2}}],
  "journal": [{
    "step": "south", "felt": "walked", "onto": "floor", "joined_fragments": false,
    "known_ride": false, "story": "You walk south.",
    "position": {"column": 2, "row": 3}}]
}
```

Squares count from 1 at the north-west corner. A step's `position` is where it ended, and a fragment's
`origin` is its east 0, south 0. `shortest` is the fewest steps that get out with the treasure from
`start`, and `steps_to_go` is the fewest from `position`. In the drawing, `@` is the explorer, and `.` marks
the start and wherever a step ended.

**A revealed maze is no longer a secret.** If you hand it in again in another duel, or it's already in
one, a rival who has seen it knows the way. Draw a new one each time.

## Running it for your family

Set `HOST` and `PORT` to change where the server listens, and `DATA` to change the folder that it saves to.

### The joining code

**Before you open the server to the internet, set `JOIN_CODE`.** Otherwise anyone can sign up, and
strangers can fill its memory.

    JOIN_CODE='some words that only we know' tmp/main

`POST /join` then needs that exact `code` beside `name` and `password`, or it gets 403 `wrong_code`.
Choose your own, and make it hard to guess. If it's empty or has fewer than 12 characters, the server won't
start. Only joining needs the code, so you can change it or remove it at any restart, and everyone who has
joined stays in.

An address may send ten wrong or missing codes, and earns one more try every six minutes, up to ten. With
no try left, each of its joins gets 429 `too_many` and a `retry-after`, even with the right code. A right
code uses up no try, even with a taken name or a bad password, and a restart forgets the count.

Behind a proxy, set `STET_BEHIND_PROXY=https` (or `http`). Otherwise all callers share the proxy's address,
and one stranger can use up everyone's tries.

### The clock

**The server's clock must be right.** It can't tell a fast clock from days that really passed, so it trusts
it. If the clock runs weeks ahead, putting it right doesn't undo these:

- **A win can become a draw.** A race in which a step or a win was saved meanwhile stays on that later day
  until it really comes. Both players get all those days' steps at once, and someone who gets out ten days
  before their rival may only draw.
- **A new race stalls.** One that began meanwhile stays on day 1, and gives no more daily steps, until the
  clock has caught up with it.
- **A retry can be done twice.** A key is forgotten once the clock says that it's 30 days old, so a list of
  steps that's retried after that is taken again.

## Routes

| Route | What it does |
|-|-|
| `POST /join`, `POST /login` | These take a `name` and a `password`, and return the `token` that the rest need. Joining also takes the `code`, if `JOIN_CODE` is set. |
| `POST /logout` | It ends the session. |
| `DELETE /me` | It deletes the account. Ten minutes after logging in, that needs the `password`. |
| `POST /duels` | It starts a duel, and returns its `invitation`. You may set `width` and `height` (2 to 8, or else 4), `steps_per_day` (1 to 50, or else 5) and `guest_extra_steps_per_day` (0 to 50, or else 0). |
| `POST /invitations/accept` | It makes you the guest of the duel that has this `invitation`. |
| `GET /duels` | It lists your duels, newest first. A page has up to 20, unless you set `?limit=` (1 to 50). To get the next page, pass this one's `next` as `?from=`. |
| `GET /duels/:id` | It shows the duel's `status`, your maze, and in `race` the day, your `steps_left` and the `outcome`. |
| `PUT /duels/:id/maze` | It hands in your `drawing`, or replaces it if the race hasn't begun. |
| `POST /duels/:id/steps` | It takes 1 to 100 `steps`, and says what you felt. |
| `GET /duels/:id/notebook` | It shows your `fragments`, and the `journal` of your steps. |
| `GET /duels/:id/watch` | It gives a report of your rival's walk through your maze. That's free, and they aren't told. |
| `GET /duels/:id/reveal` | It gives a report of your own walk, or 409 `still_dark` until you're out or have given up. |
| `POST /duels/:id/gifts` | It gives your rival 1 to 50 extra `steps`. |
| `POST /duels/:id/give-up` | It ends your walk for good, and shows the duel. |
| `DELETE /duels/:id` | It leaves the duel, which isn't giving up. |

A `status` is `waiting_for_your_maze`, `waiting_for_rival`, `racing` or `abandoned`. An `outcome` is
`exploring`, `escaped` (your rival has the rest of the day to draw), `won`, `drawn`, `lost` or `gave_up`
(which turns into `lost` if your rival gets out). `gave_up` and `rival_gave_up` say who has given up.
`steps_left` is how many steps you could take now: what your days and gifts leave you, but no more than
the quota of 5,000 leaves you, and 0 once you're out or have given up.

A refusal has an `error` code and a `message`. NOTES.md has the game's finer rules.

### If a reply is lost

Send an `idempotency-key` header with each write, and you can safely send that request again for 30 days,
which is as long as a login lasts. The retry gets the first reply, even if you've since left the duel.

Each new request needs a new key, since a different request with a used key gets 409 `key_reused`. A key
doesn't remember a refusal. So if a list of steps was refused, and your rival then gives you enough, the
same request with the same key takes those steps.

A key doesn't cover joining, logging in, logging out or deleting an account. If such a reply is lost:

| After | Do this |
|-|-|
| `POST /join` | Send it again. If that gets 409 `taken`, the first may have worked, so log in with that name and password. If you can't, the name is someone else's. |
| `POST /login` | Log in again, and use the new token. |
| `POST /logout` | Send it again. A 401 means that the session has already ended. |
| `DELETE /me` | Send it again. A 401 means that the account is gone or the session has ended, so try to log in. If you can, delete it again. |

## What's proved, and what's only tested

A rule that's proved holds for every maze and every walk, because the compiler has checked an argument for
it. One that's only tested has held in the cases that were tried. `stet prove` checks the proofs, and
`stet test --scripts` runs the tests. No proof rules out a panic, which is when the server abandons a
request because of a bug, and all of them take the server's libraries on trust.

### Proved of the game's code

These proofs stop short of the routes. It's only tested that a route passes on the caller's own side, what
they sent and the server's time, and that it sends back just the game's answer. So all JSON, stories,
sketches and drawings in replies are only tested. It's also only tested that days are counted from when the
second maze came in.

- **A step goes as drawn.** A maze has the symbols and walls of its drawing, and a step ends just where
  those walls, arrows and trapdoors say. That a stray character is refused is only tested.
- **Nobody gets stuck.** In an accepted maze, the treasure and the exit can be reached from every square
  that isn't a stream, and an explorer never stops on a stream. The quota of 5,000 steps can still end a
  walk. That no fair maze is refused is only tested.
- **The start is random.** One draw picks it, with equal chances, from the squares that aren't a stream
  or the treasure. That the race then begins there, with a separate draw for each player, is only tested.
- **A notebook's map is true.** Every mark was felt by its explorer, is true of the maze, and is in the
  right place in its fragment. A join is right in every maze that could have felt the same. That nothing
  felt is left out, that a shared landmark always joins, and that the journal tells each step rightly, are
  only tested.
- **A known ride is real.** A step is a known ride only if you've stepped onto that very square before,
  or fallen out of it from its twin. It puts you on your true square of a fragment that you already have,
  and adds or joins none. It never changes where you end up, or whether you get the treasure or get out.
  That a repeat is recognized when your fragment has that ride, and puts you where that fragment
  remembers, is only tested.
- **Being pushed back keeps your map whole.** If you step into a stream that flows straight back, and end
  where you stood, you keep your fragment and your place in it. No fragment is added, joined or given a
  number. That the ride is remembered is only tested.
- **You learn only by walking.** Until you're out or have given up, the reveal is refused. If your steps
  would have felt the same in another maze, or from another start, you get the same standing, notebook,
  journal and refusals. Nor do those show where your rival is, until they're out. Watching shows your own
  maze and your rival's walk, and nothing of their maze or where you are in it. How long a reply takes
  isn't hidden, and a write can take a little longer in a maze that's mostly streams. These proofs are in
  src/secrecy/.
- **The reveal comes only after your last step.** Once you can see your rival's maze, you never take
  another step in that duel. You could still meet the same maze in another duel. That a crash can't undo
  the end of your walk after a reveal is only tested.
- **A report is true.** It has the explorer's own notebook and journal, and their real maze, start and
  position. Each step ends where the maze says. Each fragment's origin is where it began, and its marks
  are true of the maze from there. `shortest` and `steps_to_go` are the fewest steps that get out with
  the treasure.
- **Steps are rationed.** Each player explores the other's maze, with the daily allowance that the
  terms give them. Nobody has taken more steps than their days and gifts add up to, and nobody can give
  steps to themselves.
- **You can take the steps that you're told of.** A list of steps is accepted if it's no longer than your
  `steps_left` at that moment, and is otherwise refused. The number then falls by as many, or to 0 if you
  get out. It's never negative, and neither your rival nor a clock that goes forward can lower it.
- **The earlier escape wins.** You're out on the day that a step of yours brings the treasure to the
  exit. The earlier day wins, the other player is told that they lost, and the same day is a draw. If your
  rival has given up, you win by getting out. A win, a draw or a loss that has been told never changes,
  whatever the clock does. But a clock that once ran ahead can make several real days count as one, as
  "The clock" explains. That the server declares a win when its day ends is only tested.

### Proved of the whole server

- **A duel only goes forward.** On every route, only its players change a duel, and once its race has
  begun, its mazes stay as they are and no step is taken back. Nobody can give up for their rival, or undo
  giving up. Those are checked on every write too. That a guest needs the right invitation is only tested.
- **Nobody joins without the code.** If `JOIN_CODE` has a value, `POST /join` makes an account only for
  a request whose `code` is exactly that, and no other route makes one. That the right code is accepted,
  that a refusal hides which names are taken, and that a short or empty code stops the server, are only
  tested.
- **Every guess at the code costs a try.** A join's code is compared with `JOIN_CODE` only after a try has
  been taken for it, and only the right code gets that back. That each address has its own ten tries,
  earns one every six minutes, and can't get more by sending guesses at once, is only tested.

### Not proved

That a member has at most 200 duels is checked on every write. These are only tested:

- Members can log in and out, and outsiders see nothing of a duel.
- The joining code stays out of replies, the log and the saved data.
- A deleted account is out of its duels at once.
- Requests that are sent at once don't undo each other.
- A retry gets its first reply, and neither a crash nor a retry loses an acknowledged step or takes it twice.

## Finding your way around the code

The top of src/main.stet lists what must never happen, and what stops it. Each source file begins by saying
what it holds, and a .tests file tests the source file of the same name. Most tests of the running server
are in src/scenes/, with a file for each topic. AGENTS.md says how to make a change.
