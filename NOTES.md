# Notes

## Open questions

The spec is a short brief. These are the readings that its owner is likeliest to want changed.

- **Who wins?** Whoever brings the treasure to the exit on the earlier day. The same day is a draw,
  so that a time zone doesn't decide it.
- **Are unused steps lost?** No. They carry over, since a parent may spend a day on a plane.
- **Who is the child?** The service doesn't know. Either player can give the other extra steps, and
  nobody can give them to themselves.
- **Does anything but a landmark join fragments?** No, even where a clever player could work out the
  fit, as after falling through the same trapdoor twice.

## Rules that must always hold

1. I can never get stuck: wherever I land, I can still reach the treasure and the exit.
2. My notebook shows only what I've bumped into or felt, and all of it is true.
3. Two fragments of my map join only when it's certain how they fit.
4. I learn nothing about my rival's maze, or where I am in it, except by walking. Nobody outside a
   duel can see or change it.
5. Nobody takes more steps than the days and their rival's gifts have given them.
6. Once a duel has begun, its mazes don't change, and no step is lost or taken back.
7. We never both win, and whoever gets out on an earlier day never loses.
