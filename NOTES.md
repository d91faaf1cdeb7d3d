# Notes

## Open questions
- Should an unknown screen be visible? It is, because it may be an alarm. A screen that's described
  but isn't one of the station's is covered.
- Does "pause" keep the keys for later? It doesn't: keys typed at an unknown screen are refused, since
  nobody could say which screen they would reach.
- How does a station leave an unknown screen that only a key can close? It can't. The supervisor has
  to add a description and restart it. There's no override, as the spec gives none.

## What must always hold
1. Every key is judged against the screen that will receive it, however fast I type.
2. A value outside my station's range is never submitted, however I edited it.
3. When a screen matches several descriptions, only keys that all of them allow get through.
4. Nothing that I type reaches a screen that nobody has described.
5. Once a key is refused, the keys that I typed after it don't land on the wrong screen.
6. The supervisor can see everything that was refused, and why.
