# Mazes in the Dark

An HTTP service for a correspondence maze duel. SPEC.md describes the game.
