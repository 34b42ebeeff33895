# Notes

## Open questions about the spec
- **May staff act as any account?** Today they can give themselves any account's token but the admin's, and so read its games and its players' profiles. Its owner is signed out by that, and isn't told why. The alternative is that staff only hand out an account's first token, and then a lost one couldn't be replaced.
- **Is part of an answer better than a 504?** Today a check gets 504 if its barriers take too long, even where the blocking scene is known at once. One slow profile or fix also costs the whole report. The alternative is to answer with those parts marked as not worked out, which needs new fields and exceptions to rules 6 and 8.
- **Must a route have the very fewest untested scenes?** Taken as no, since finding it can cost the player their answer. With many rival options, it may have a few more than it needs.
- **Are all accounts trusted not to fill the database?** Taken as yes. Nothing limits an account's games or a game's builds. A tester or a designer can also use up a game's 200 abilities for good.

## Rules that must always hold
1. I'm never given an option that demands something I can't do.
2. I'm never given two options that can't be on together.
3. A scene that nobody has tested in this build is shown as unknown, and never as passable.
4. If I'm told that I can finish, the route takes me through every required chapter, and I can do all that it asks with the settings that I was given.
5. If some settings would let me finish, I'm told so. If I'm blocked, no settings would get me further.
6. A fix is credited with exactly the profiles that it would help.
7. Only a game's members see its builds and its players' profiles, and each changes only what their role allows.
8. If the listed barriers were all dropped from the scene, I'd get past it. If any one of them stayed, I wouldn't.
9. Each option under a barrier has at least one reason that it can't be used, and every reason is true.

## Other rules
- Names of builds, chapters, scenes, abilities, options and profiles are 1 to 64 of `a-z 0-9 . _ -`, and begin with a letter or a digit. A path with any other name gets 404.
- Demands, options and profiles may only name the game's abilities. An ability can be reworded, but not deleted.
- A build needs a required chapter. Its scenes' names are unique, and each scene but a chapter's first needs a link to it.
- A build's layout never changes. Sending the same one again does nothing, and another gets 409.
- A new build starts with no tests and no options. To copy another build's options, first send each as `{"replaces": [], "introduces": {}}`, so that exclusions can name it, and then as it's listed.
- A scene has one test record in a build, and the latest replaces the last. A record has to give `demands`, and an option `introduces`, even if they're empty.
- An exclusion counts both ways, and may only name an option that's already recorded. An option can't be deleted while another names it.
- One option never makes up for the demand that another introduces. A player who can't read is never given captions, even beside an option that replaces reading.
- One set of settings has to last the whole game.
- A player lacks any ability that their profile doesn't mention.
- The first blocking scene is the one that ends the furthest route, over all compatible settings. "Furthest" goes by the order in which the build lists its scenes.
- An option is only recommended if the route needs it. Of the routes that get furthest, the one given has the fewest untested scenes that the search finds in 500 choices between rival options. That's the fewest there are if at most nine options have rivals. The verdict and the blocking scene never depend on that limit.
- A player is `blocked` by a known barrier even if an untested scene comes before it.
- Optional chapters never affect a verdict, but their untested scenes are listed as unknown.
- A fix helps a profile if it lets them finish, or moves their first blocking scene later.
- A fix only takes known demands away. Skipping an untested scene is never offered, and the scene stays unknown.
- Fixes are judged one at a time. They rank by `would_finish`, then `would_be_unknown`, then `would_get_further`. Of equals, `drop_demand` comes before `skip_scene` and that before `drop_everywhere`, and then they go by the scene's place in the build and the ability's name.
- `on_routes` counts the profiles whose check has that scene on its route. The report's untested scenes go by that count, highest first, and then in the build's order with optional chapters last.
- The abilities sent to `check` aren't saved.
- A new token ends the account's last one. The admin's only token is ADMIN_TOKEN, so asking for another gets 409.
- A producer can't change or remove their own seat, so a game always has one. Deleting a game or a build deletes all that was recorded about it.
- A game has at most 200 abilities and 500 profiles. A build has at most 1,000 scenes and 200 options, and a scene at most 30 demands and 50 links.
- A check or a report that takes over 30 s gets 504, and never a guess. Finding a blocked player's barriers, and trying each fix, count toward that time. It's known to happen with:
  - a dense web of exclusions, such as 11 actions in one scene that compete for 10 buttons, even if another demand plainly blocks the player
  - some 25 ways through one chapter, each of which is shut only by its own pair of rival options
  - a report on 500 profiles and a long, demanding game, if each profile has hundreds of fixes that would help it
