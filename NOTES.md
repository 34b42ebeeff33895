# Notes

## Open questions about the spec
- **May one option make up for the demand that another introduces?** Taken as no. A player who can't read is never given captions, even beside an option that replaces reading.
- **Do settings change during play?** Taken as no. One set of settings has to last the whole game.
- **What about an ability that a profile doesn't mention?** Taken as one that the player lacks.
- **Which scene blocks first, where the game branches or settings compete?** Taken as the one that ends the furthest route, over all compatible settings. "Furthest" goes by the order in which the build lists its scenes.
- **What does it mean for a fix to help?** Taken as letting a profile finish, or moving its first blocking scene later. Fixes that let more profiles finish rank first.

## Rules that must always hold
1. I'm never given an option that demands something I can't do.
2. I'm never given two options that can't be on together.
3. A scene that nobody has tested in this build is shown as unknown, and never as passable.
4. If I'm told that I can finish, the route takes me through every required chapter, and I can do all that it asks with the settings that I was given.
5. If some settings would let me finish, I'm told so. If I'm blocked, no settings would get me further.
6. A fix is credited with exactly the profiles that it would help.
7. Only a game's members see its builds and its players' profiles, and each changes only what their role allows.
