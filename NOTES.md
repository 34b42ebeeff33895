# Notes

## Open questions about the spec
None.

## Rules that must always hold
1. I'm never given an option that demands something I can't do.
2. I'm never given two options that can't be on together.
3. A scene that nobody has tested in this build is shown as unknown, and never as passable.
4. If I'm told that I can finish, the route takes me through every required chapter, and I can do all that it asks with the settings that I was given.
5. If some settings would let me finish, I'm told so. If I'm blocked, no settings would get me further.
6. A fix is credited with exactly the profiles that it would help.
7. Only a game's members see its builds and its players' profiles, and each changes only what their role allows.
8. If the listed barriers were all dropped from the scene, I'd get past it. If any one of them stayed, I wouldn't.
9. Each option under a barrier has at least one reason that it can't be used, and every reason is true.
10. With everything on my work list dropped, nothing known would stop me. Unless it's marked as cut short, no shorter list would do.
11. Each step of a roadmap is credited with exactly the profiles whose verdict it changes, given the steps before it.
12. Neither a work list nor a roadmap counts an untested scene as passable, or shows a saved profile to anyone but that game's producers.
13. Unless my answer is marked as cut short, no route that gets as far has fewer untested scenes. Being cut short never excuses a wrong verdict or credit.
14. A build that I start from another has every one of its options, with the same exclusions.
15. Nothing that's done to either build afterwards, even deleting it, changes the other.
16. Editing an option never takes away an exclusion, or lets it work in more scenes, through a field that I left out.
17. If I record an untested scene and withdraw the test, it's unknown again and carries just what it did before.
18. Every profile that a roadmap names as neither still blocked nor still unknown could finish once its steps are done.

## Other rules
- Names of builds, chapters, scenes, abilities, options and profiles are 1 to 64 of `a-z 0-9 . _ -`, and begin with a letter or a digit. A path with any other name gets 404.
- Demands, options and profiles may only name the game's abilities. An ability can be reworded, but not deleted.
- A build needs a required chapter. Its scenes' names are unique, and each scene but a chapter's first needs a link to it.
- A build's layout never changes. Sending the same one again does nothing, and another gets 409.
- A new build starts with no tests. It has no options or carried demands either, unless it's started `from` another build of its game. It then has that build's layout, unless `chapters` is sent too.
- Nothing is copied to a build that already exists, and a request that's refused leaves no build behind.
- A `from` that isn't another build of the game gets 400, even if the build in the path exists. So does a repeat of a request whose `from` has since been deleted. A `from` or `chapters` that's null counts as left out, and one of the two is needed.
- A copied option's `only_in` loses the scenes that the new layout lacks. If that's all of them, the option is kept with `"only_in": []`, and works nowhere.
- A scene carries the demands that the older build's scene of that name has, tested or carried, even if they're empty or its chapter differs. While the scene has a test, that hides them and is what passes on to a later build. They aren't a test themselves, so withdrawing them gets 404.
- A carried `from` is the name of the build where the demands were recorded, even once that's deleted or its name is used again.
- Starting from the largest build takes about a second. If it keeps conflicting with testers who are recording that build, it takes a few, and other writes may wait up to 2 s for it.
- A scene has one test record in a build, and the latest replaces the last. A record has to give `demands`, and an option `introduces`, even if they're empty.
- An exclusion counts both ways, and may only name an option that's already recorded. An option can't be deleted while another names it.
- An edit that leaves out a field which it has to give gets 400 for that field before its names are checked, and for `excludes` if it leaves out both. Only the option's own `excludes` counts, and not another's that names it. `"excludes": null` always gets 400.
- One option never makes up for the demand that another introduces. A player who can't read is never given captions, even beside an option that replaces reading.
- One set of settings has to last the whole game.
- A player lacks any ability that their profile doesn't mention.
- The first blocking scene is the one that ends the furthest route, over all compatible settings. "Furthest" goes by the order in which the build lists its scenes.
- An option is only recommended if the route needs it.
- Which of two equally good answers is given may depend on the order of a test's demands.
- The search for the fewest untested scenes, and the one for the shortest work list, each stop after 500 choices between rival options. An answer that rests on one which got that far has `"cut_short": true`, even if it happens to be the best. Otherwise the field is absent, as it always is where at most nine options have rivals.
- A report is cut short if any profile's check is. A work list is if its own search or its `after` is. A roadmap is if a work list that it had to compare is. It doesn't compare one that's known to be too long.
- A work list never has an untested scene, a scene of an optional chapter or a demand that an option introduces. Of equally short lists, it's one that leaves the fewest untested scenes on the route, and the same records always give the same one.
- Even if a work list is cut short, it's empty for a player who isn't blocked, and each entry is on the route of `after` and isn't replaced there by its settings.
- Each step of a roadmap is for the blocked profile whose work list is then shortest, and the first by name among equals. There are 1 to 20 steps, 10 by default, or fewer once nobody is blocked.
- A player is `blocked` by a known barrier even if an untested scene comes before it.
- Optional chapters never affect a verdict, but their untested scenes are listed as unknown.
- A fix helps a profile if it lets them finish, or moves their first blocking scene later.
- A fix only takes known demands away. Skipping an untested scene is never offered, and the scene stays unknown.
- Fixes are judged one at a time. They rank by how many verdicts they change, which is `would_finish` and `would_be_unknown` together, then by `would_finish`, and then by `would_get_further`. Of equals, `drop_demand` comes before `skip_scene` and that before `drop_everywhere`, and then they go by the scene's place in the build and the ability's name.
- `on_routes` counts the profiles whose check has that scene on its route. The report's untested scenes go by that count, highest first, and then in the build's order with optional chapters last.
- The abilities sent to `check` or `work` aren't saved, and a work list or a roadmap changes no record.
- Staff are trusted with every game, since they can give themselves any account's token but the admin's.
- A new token ends the account's last one. The admin's only token is ADMIN_TOKEN, so asking for another gets 409.
- A producer can't change or remove their own seat, so a game always has one. Deleting a game or a build deletes all that was recorded about it.
- A game has at most 200 abilities and 500 profiles. A build has at most 1,000 scenes and 200 options, and a scene at most 30 demands and 50 links. Nothing limits an account's games or a game's builds.
- A check, work list, report or roadmap that takes over 30 s gets 504, and never a guess or part of an answer. Finding a blocked player's barriers, and trying each fix, count toward that time. Ten steps for 500 profiles and 1,000 scenes with no rival options have to come within it. A 504 is known to happen with:
  - a dense web of exclusions, such as 11 actions in one scene that compete for 10 buttons, even if another demand plainly blocks the player
  - some 25 ways through one chapter, each of which is shut only by its own pair of rival options
  - a report on 500 profiles and a long, demanding game, if each profile has hundreds of fixes that would help it
  - a report on just one profile, with 40 pairs of rivals and 200 chapters of three ways
  - a roadmap for 500 profiles and a long, demanding game, if most of them are stopped by hundreds of rival options
  - a roadmap of one step, with nine pairs of rivals, 1,000 scenes and 500 profiles
  - at times, a roadmap at every limit with no rivals, though that breaks the rule above
- A work list takes at least as long as the check in its `after`. In a dense web of exclusions, that can be far longer than today's check, since few settings may fit.
- `/healthz` doesn't ask the database, so it answers 200 during an outage. A write that gets 503 may still have been done.
