# Notes

## Open questions about the spec
None.

## Rules that must always hold
1. I'm never given an option that demands something I can't do, or two options that can't be on together.
2. A scene that nobody has tested in this build is shown as unknown, and no answer counts it as passable.
3. If I'm told that I can finish, the route takes me through every required chapter, and I can do all that it asks with the settings that I was given.
4. If some settings would let me finish, I'm told so. If I'm blocked, no settings would get me further.
5. If the listed barriers were all dropped from the scene, I'd get past it. If any one of them stayed, I wouldn't.
6. Each option under a barrier has at least one reason that it can't be used, and every reason is true.
7. With everything on my work list dropped, nothing known would stop me.
8. A fix is credited with exactly the profiles that it would help, and a roadmap's step with exactly those whose verdict it changes, given the steps before it.
9. Unless my answer is marked as cut short, no route that gets as far has fewer untested scenes, and no shorter work list would do. Being cut short never excuses a wrong verdict or credit.
10. Every profile that a roadmap names as neither still blocked nor still unknown could finish once its steps are done.
11. Only a game's members see its builds, and only its producers see a saved profile, in any answer. Each member changes only what their role allows.
12. Editing an option never takes away an exclusion, or lets it work in more scenes, through a field that I left out.
13. A build that I start from another has every one of its options, with the same exclusions. Nothing that's done to either build afterwards, even deleting it, changes the other.
14. If I record an untested scene and withdraw the test, it's unknown again and carries just what it did before.

## Other rules

### Games and accounts
- Names of builds, chapters, scenes, abilities, options and profiles are 1 to 64 of `a-z 0-9 . _ -`, and begin with a letter or a digit. A path with any other name gets 404. In the four answers, names sort by their bytes, so `p10` comes before `p2`.
- A game's `title` has 1 to 200 characters, an account's `name` 1 to 100, and an ability's `description` 1 to 2,000.
- A game has at most 200 abilities and 500 profiles. A build has at most 1,000 scenes and 200 options, and a scene at most 30 demands and 50 links. Nothing limits an account's games or a game's builds.
- Demands, options and profiles may only name the game's abilities. An ability can be reworded, but not deleted.
- Deleting a game or a build deletes all that was recorded about it.
- A producer can't change or remove their own seat, so a game always has one.
- Asking for a new token for the admin gets 409.

### Builds
- A build's layout never changes. Sending the same one again does nothing, and copies nothing even with a `from`. Sending another gets 409.
- Each scene but a chapter's first needs a link to it.
- A `from` or `chapters` that's null counts as left out, and one of the two is needed.
- A `from` that isn't another build of the game gets 400, even if the build in the path exists. So does a repeat of a request whose `from` has since been deleted.
- A build is added whole or not at all, and a request that's refused leaves none behind. Builds are listed newest first.
- A copied option that loses all of its scenes is kept with `"only_in": []`, and works nowhere.
- Demands are carried even if they're empty, or their scene's chapter differs. They aren't a test, so withdrawing them gets 404.
- A carried `from` stays as it is, even once that build is deleted or its name is used again.

### Tests and options
- A scene has one test in a build, and the latest replaces the last. It still counts, and names its tester, after they leave the game.
- A test has to give `demands`, and an option `introduces`, even if they're empty.
- An exclusion may only name an option that's already recorded. An option can't be deleted while another names it.
- An edit that leaves out a field which it has to give gets 400 for that field before its names are checked, and for `excludes` if it leaves out both. `"excludes": null` always gets 400.

### Answers
- The abilities sent to `check` or `work` aren't saved.
- A player is `blocked` by a known barrier even if an untested scene comes before it.
- Optional chapters never affect a verdict, but their untested scenes are listed as unknown.
- Which of two equally good answers is given may depend on the order of a test's demands, but the same records always give the same work list.
- A work list never has an untested scene, a scene of an optional chapter or a demand that an option introduces.
- A fix helps a profile if it lets them finish, makes them unknown, or moves their first blocking scene later.
- Fixes that change as many verdicts rank by `would_finish`, and then by `would_get_further`. Of equals, `drop_demand` comes before `skip_scene` and that before `drop_everywhere`, and then they go by the scene's place in the build and the ability's name.
- The report's untested scenes go by `on_routes`, highest first, and then in the build's order with optional chapters last.
- The search for the fewest untested scenes, and the one for the shortest work list, each stop after 500 choices between rival options. An answer that rests on one which got that far is marked as cut short, even if it happens to be the best. Otherwise `cut_short` is absent.
- A work list is cut short if its own search or its `after` is. A roadmap is if a work list that it had to compare is. It doesn't compare one that's known to be too long.

### Time and outages
- A check, work list, report or roadmap that takes over 30 s gets 504, and never a guess or part of an answer. Finding a blocked player's barriers, and trying each fix, count toward that time.
- Ten steps of a roadmap for 500 profiles and 1,000 scenes with no rival options have to come within that time. But one at every limit with no rivals has been seen to get 504.
- A 504 is also known to happen with:
  - a dense web of exclusions, such as 11 actions in one scene that compete for 10 buttons, even if another demand plainly blocks the player
  - some 25 ways through one chapter, each of which is shut only by its own pair of rival options
  - a report on 500 profiles and a long, demanding game, if each profile has hundreds of fixes that would help it
  - a report on just one profile, with 40 pairs of rivals and 200 chapters of three ways
  - a roadmap for 500 profiles and a long, demanding game, if most of them are stopped by hundreds of rival options
  - a roadmap of one step, with nine pairs of rivals, 1,000 scenes and 500 profiles
- A work list takes at least as long as the check in its `after`. In a dense web of exclusions, that can be far longer than today's check, since few settings may fit.
- Starting from the largest build takes about a second. If it keeps conflicting with testers who are recording that build, it takes a few, and other writes may wait up to 2 s for it.
- `/healthz` doesn't ask the database, so it answers 200 during an outage.
- A write that gets 503 may still have been done.
