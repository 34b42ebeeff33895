# Can This Player Finish

This service tells a game's makers whether a player with certain abilities can finish their game. Testers record what each scene demands, such as hearing a cue. Designers record options that replace those demands with others, as captions replace hearing with reading. Given what a player can do, the service finds settings and a route through the required chapters, or else the first scene that blocks them. Producers see which fixes would help the most players, and where to start.

It's an HTTP service, which is written in Stet and keeps its data in Postgres.

## Trying it

You need `stet`, Postgres 14 or later, `curl` and `openssl`. Run these commands in one shell, from the top of the project. `stet run` builds the service, which takes a minute or two the first time, and starts it on a development database of its own. Its log, with any error, goes to server.log.

    export ADMIN_TOKEN=$(openssl rand -hex 16)
    stet run 2> server.log &
    until curl -sf -o /dev/null 127.0.0.1:8080/healthz; do sleep 1; done

    api() {
      curl -s -w '\n' -X "$1" "127.0.0.1:8080$2" ${3:+"-d$3"} \
        -H "Authorization: Bearer $ADMIN_TOKEN" -H 'Content-Type: application/json'
    }

Describe a game with two scenes. The bell has to be heard, unless captions are on.

    game=/games/$(api POST /games '{"title": "Lighthouse"}' | cut -d '"' -f 4)
    api PUT $game/abilities/hearing '{"description": "1 hears a loud cue, 2 a faint one"}'
    api PUT $game/abilities/reading '{"description": "1 reads a word, 2 keeps up with dialogue"}'

    build=$game/builds/1.0
    api PUT $build '{"chapters": [{"name": "shore", "scenes": [{"name": "dock"}, {"name": "bell"}]}]}'
    api PUT $build/scenes/dock/test '{"demands": {}}'
    api PUT $build/scenes/bell/test '{"demands": {"hearing": 2}}'
    api PUT $build/options/captions '{"replaces": ["hearing"], "introduces": {"reading": 2}}'

Now check a player who reads well and can't hear. They can finish, with captions on. (The answers here are whole, with line breaks added.)

    api POST $build/check '{"abilities": {"reading": 2}}'
    # {"verdict":"can_finish","settings":["captions"],
    #  "route":[{"chapter":"shore","scene":"dock","status":"passable"},
    #           {"chapter":"shore","scene":"bell","status":"passable"}],
    #  "unknown_scenes":[]}

Save a profile of a deaf child who is still learning to read. The bell blocks them, since captions would demand too much.

    api PUT $game/profiles/deaf-child '{"abilities": {"reading": 1}}'
    api GET $build/check/deaf-child
    # {"verdict":"blocked","settings":[],
    #  "route":[{"chapter":"shore","scene":"dock","status":"passable"},
    #           {"chapter":"shore","scene":"bell","status":"blocked"}],
    #  "first_blocking_scene":{"chapter":"shore","scene":"bell","barriers":[
    #    {"ability":"hearing","demanded":2,"player_has":0,
    #     "options":[{"option":"captions","demands_too_much":["reading"],"clashes_with":[]}]}]},
    #  "unknown_scenes":[]}

The report says which fix would help the most profiles.

    api GET "$build/report?fixes=1"
    # {"profiles":[{"profile":"deaf-child","verdict":"blocked","first_blocking_scene":"bell"}],
    #  "fixes":[{"kind":"drop_demand","scene":"bell","ability":"hearing",
    #            "would_finish":["deaf-child"],"would_be_unknown":[],"would_get_further":[]}],
    #  "unknown_scenes":[]}

You can also ask for all the work that one player needs, ask for a roadmap for everyone, and start the next build from this one. Its scenes carry their old demands, but are unknown until they're tested again. The last line stops the service.

    api GET $build/work/deaf-child
    api GET $build/roadmap
    api PUT $game/builds/1.1 '{"from": "1.0"}'
    api GET $game/builds/1.1/scenes
    # [{"name":"dock","chapter":"shore","required":true,"next":["bell"],"status":"unknown",
    #   "carried":{"from":"1.0","demands":{}}},
    #  {"name":"bell","chapter":"shore","required":true,"next":[],"status":"unknown",
    #   "carried":{"from":"1.0","demands":{"hearing":2}}}]
    kill $!

## Running it on your own database

`stet build` writes the program to tmp/main. It makes its own tables in an empty database, and any number of copies can share one. It reads these environment variables:

- ADMIN_TOKEN is the admin's token, and has to be at least 16 bytes long. Otherwise the program exits with status 2.
- DATABASE_URL names the database, as in `postgres://user:password@host:port/database`.
- HOST and PORT say where it listens, which is 127.0.0.1:8080 unless they're set.

## Roles and routes

Every request but `GET /healthz` carries an account's token, as in the example. Any account may `POST /games`, which makes it that game's producer, and `GET /games` lists its games. A producer lets other accounts in as viewers, testers, designers or producers, and may use every route of the game.

| Under `/games/:game` | Who |
|-|-|
| `GET /members`, `/abilities`, `/builds`, `/builds/:build/scenes`, `/builds/:build/options` | any member |
| `POST /builds/:build/check`, `/builds/:build/work` | any member |
| `PUT /abilities/:ability` | tester, designer |
| `PUT`, `DELETE /builds/:build/scenes/:scene/test` | tester |
| `PUT /builds/:build`, and `PUT`, `DELETE /builds/:build/options/:option` | designer |
| `GET /profiles`, and `PUT`, `DELETE /profiles/:profile` | producer |
| `GET /builds/:build/check/:profile`, `/builds/:build/report?fixes=20` | producer |
| `GET /builds/:build/work/:profile`, `/builds/:build/roadmap?steps=10` | producer |
| `PUT` (with `{"role"}`), `DELETE /members/:account` | producer |
| `DELETE /builds/:build`, and `DELETE` of the game itself | producer |

Only staff, such as the admin, manage accounts. They add one by `POST /accounts` with `{"name", "role": "member" or "staff"}`, and get its token by `POST /accounts/:id/token`. That works on any account but the admin's, so staff have to be trusted with every game. `GET /accounts` shows them every account as `{"id", "name", "role"}`, lowest id first.

Accounts, games, members and builds come in pages of 100. Pass a page's `next` as `?after=`. An error is `{"error"}`, with a `code` or a `field` where that helps. NOTES.md has the limits on names and sizes, and the finer rules.

## Describing a game

- **Abilities** are the game's own. A level is a whole number from 0, and a higher one is always harder, so count reaction speed and not reaction time. A player meets a demand if their level is at least as high.
- **A build** is one version of the game. It lists chapters in order, and each is required unless it has `"required": false`. At least one has to be. A chapter begins at its first scene. A scene leads to the one after it, unless `next` lists the later scenes of its chapter that a player can choose from. `"next": []` ends the chapter.
- **A test** records what one scene `demands` in one build. A new build has no tests, and a scene without one is unknown.
- **An option** belongs to one build. It `replaces` demands on some abilities, at any level, and `introduces` others. It may list the scenes that it works `only_in`, and other options that it `excludes`. Two options are *rivals* if either excludes the other.
- **A profile** is a player's `abilities`, saved under a name. A player has level 0 in any that aren't mentioned.

## The four answers

*Usable settings* are one set of options for the whole game. No two of them are rivals, and the player meets every demand that they introduce, without help from another option. *Further* goes by the order in which the build lists its scenes.

**A check** gives usable `settings` that get the player furthest, and the `route` to take. It only recommends an option that the route needs. Its `verdict` is `can_finish`, `blocked`, or `unknown` if nothing is known to stop the player but every way through has an untested scene. A blocked player's route ends at their `first_blocking_scene`. That scene's `barriers` are the demands that would have to go: drop them all and the player gets past it, but not if any one stays.

**A work list** is a shortest list of demands to drop so that a player is no longer blocked, over all routes and all usable settings. It goes in the build's order, and then by ability. `after` is what a check would answer with those demands dropped.

**The report** gives every profile's verdict, and the best `fixes`, of which it shows 20 unless you ask for another number. A fix is `drop_demand` (one demand in one scene), `skip_scene`, or `drop_everywhere` (one ability in all scenes). Each lists the profiles that `would_finish`, `would_be_unknown` or `would_get_further` if it alone were made. Fixes that change the most verdicts come first, counting the first two lists together. For each untested scene, `on_routes` counts the profiles whose check has it on its route.

**A roadmap** has up to `steps` steps, which may be 1 to 20 and is 10 by default. Each supposes that the earlier ones are done, and drops the work list of the blocked profile whose list is then shortest, or of the first by name among equals. It lists all who `would_finish` or `would_be_unknown` from that step on, and weren't already. Last come those who are `still_blocked` after all the steps, and those who are `still_unknown`, whether a step made them so or they already were. Each list goes by name, and everyone else could then finish.

Any of the four has `"cut_short": true` if it rests on a search that reached its limit, which takes more than nine options with rivals. A list may then be longer than it has to be, or a route have more untested scenes. Verdicts are still exact, and so are the lists of who would be helped.

## Finer points

**Editing an option.** An edit replaces the whole option, so it has to give `excludes` if the option's own names anything, and `only_in` if the option has one, even an empty one. Otherwise it gets 400, and changes nothing. To clear them, send `"excludes": []` or `"only_in": null`.

**Starting a build `from` another.** The new build has the older one's layout, unless it's sent `chapters` too. It gets a copy of every option, whose `only_in` loses the scenes that are gone. A scene of the same name shows its old demands as `carried`, with the build that they were recorded in, whenever it has no test of its own. It's then unknown, and its carried demands count in no answer. A test hides them, and withdrawing it brings them back. To confirm them, send `carried.demands` as the test's `demands`. Without `from`, a new build has no options and carries nothing.

**Which demands are barriers.** A check goes through the blocking scene's unmet demands in order of name. It leaves one out if some usable settings get the player there, by any route, and replace both it and all that were already left out. So where two demands' options are rivals, only the later name is listed.

**A barrier's options.** These are all the options that would replace the barrier in that scene, each with why it can't be used. `demands_too_much` names what the player can't do. `clashes_with` names the option's rivals in one set of settings, the same for the whole answer, that gets the player there, replaces all that was left out, and has no needless option. That set may differ from `settings`, which are only for the route shown.

## Shutting someone out

A new token ends an account's last one. So for a member, call `POST /accounts/:id/token`, and don't pass the new token on.

Staff may have added spare accounts, or taken the token of any account but the admin's. So when one of them leaves:

1. Make every copy of the service reachable by you alone until step 3 is done. Otherwise a staff token that you haven't replaced yet can take an account that you already have. If they knew ADMIN_TOKEN, restart with a new one.
2. As the admin, read every page of `GET /accounts`.
3. Call `POST /accounts/:id/token` for every account but the admin's, members as well as staff.
4. Give each person who stays their new token, and throw the others away. Go by id, since a spare account can have the same name as a real one.

The accounts stay on the list and keep their seats, but nobody can sign in to one whose token was thrown away.

## What's proved, and what's tested

These are the promises that matter most. They're proved for every player and every build, from the build's records to the answer about it.

- A player is never given an option that demands something they can't do, or two options that exclude each other.
- An untested scene is shown as unknown, and never as passable.
- A player who's told that they can finish has a route through every required chapter, and can do all that it asks with the settings that they were given. If any usable settings would let them finish through tested scenes, they're told so.
- A producer sees exactly which profiles each listed fix would help, and whose verdict each step of a roadmap would change.

The proofs have these limits:

- Who may see or change a game is only tested. So are reading a request, fetching the right records and profile, and writing the JSON.
- An answer is right if one is given, but it may not come in time. NOTES.md lists the games that are known to take too long.
- Nothing is proved about how seldom an answer is cut short, or how near the best it then is. Such a work list can be many times as long as it has to be.

### All that's proved

**Proved of a check** (src/advice.stet, src/finding.stet and src/playthrough.stet):

- The player meets every demand that a recommended option introduces.
- No two recommended options exclude each other.
- Every untested scene is listed as unknown, and none is shown as passable.
- The route follows the game's links from its start. If the verdict is `can_finish`, it has each required chapter's first scene and one that ends that chapter. All its scenes are then tested, and the player meets each of their demands or a recommended option replaces it there.
- If any usable settings would let the player finish through tested scenes alone, the verdict is `can_finish`. If it's `blocked`, the route's last scene does block them, and no usable settings get further, even through untested scenes.
- Unless the check is marked as cut short, no route that gets as far has fewer untested scenes.
- A `blocked` answer names the blocking scene and at least one barrier, with the level that's demanded and the player's own. No other answer has a blocking scene.
- If the listed barriers were all dropped from that scene, some usable settings would get the player past it. If any one of them stayed, none would.
- A barrier lists just the options that would replace it there. Under each option, `demands_too_much` has just the abilities that it asks too much of.
- Each option's `clashes_with` has just its rivals in one set of usable settings. That set gets the player past the scene once the barriers are dropped, and has no needless option.
- Each option under a barrier has at least one of those two reasons, unless it excludes itself. That the service refuses to record such an option is only tested.

**Proved of the report** (src/report.stet, with what it means to help in src/gain.stet):

- It lists every profile, with the verdict and the first blocking scene that a check of the same records gives.
- Each listed fix helps someone, and is credited with exactly the profiles that it would let finish, make unknown or get further.
- A fix that would help someone by itself is only left out if the list already has as many as were asked for. A fix only takes known demands away, so skipping an untested scene doesn't count as help.
- It's marked as cut short if any profile's check is.

**Proved of a work list** (src/work.stet, with what it means to be enough in src/cost.stet):

- `after` is a check of the build with just the listed demands dropped, in which untested scenes are still untested. It may be `unknown` but is never `blocked`, and all that's proved of a check holds of it.
- The list is empty if the player isn't blocked, and only then.
- Each entry is a demand that the player doesn't meet, with its level and their own. It's on the route of `after`, and isn't replaced there by its settings.
- Unless it's marked as cut short, no shorter list would do, and none as short leaves fewer untested scenes on the route.

**Proved of a roadmap** (src/roadmap.stet):

- Each step is for a profile that's blocked after the earlier steps, and drops enough that they're no longer blocked. Their verdict may then be `unknown`.
- It's credited with exactly the profiles whose verdict it changes, each under its new verdict. Nobody is said to finish unless they'd have a route of tested scenes.
- Unless the roadmap is marked as cut short, each step's list is the shortest that would unblock anyone who's still blocked. A tie goes to the first in the list of profiles.
- It has as many steps as were asked for, or fewer if nobody is left blocked. `still_blocked` has just those who are blocked after the last, and `still_unknown` just those who are then unknown. Everyone else could then finish through tested scenes.

**Proved of a layout** (src/layout.stet):

- One that's accepted has a required chapter, and keeps the scenes, order and links that were sent. No name of a chapter or a scene is used twice, and each link leads onward within its chapter.
- Each scene is judged by its own test, and is untested if it has none.
- A scene of a required chapter leads to just those that it links to. If it ends its chapter, it leads to the start of the next required one. Only the last required chapter leads to the end of the game.

**Proved of editing an option,** given the recorded one and what was sent (src/options.stet):

- If an edit is accepted, an `excludes` or `only_in` that it left out is as it was. It's only refused for leaving one out if that would have cleared it.

**Proved of starting a build,** given the older one's records and the new one's scenes (src/carry.stet):

- It gets just the older build's options. Each is unchanged, exclusions and all, except that its `only_in` loses just the scenes that the new build lacks. None works in a scene where it didn't before.
- Each scene carries the demands of the older build's test of it, under that build's name. With no such test, it carries what the older build carried for it, if anything.

### What's only tested

These are tested on random games, against a plain model that tries every choice of options, every route and every fix:

- The fixes are in the right order, and none is listed twice. When there are more than were asked for, none that's left out changes more verdicts than one that's shown.
- The report has the right untested scenes, in order, and the right `on_routes` for each.
- A valid layout is accepted, a small game's answers aren't cut short, and `settings` has no needless option.
- Of two rival demands, the later name is the barrier. Barriers and their reasons are in order, and no tested scene is among a check's `unknown_scenes`.
- A work list's entries and a roadmap's profiles are in order, and none is listed twice. Of equally good lists, a step drops the one that the profile's work list shows.
- A build's records and a profile are saved, and the right ones are read back.

These are tested through the server:

- Games are kept apart, and each role sees and changes only what it may. One test finds the routes by itself, so it covers new ones, but it leaves out the three under `/accounts`. Two others compare whole replies before and after a profile or another game is added, on the routes that they list.
- Only staff add and list accounts and hand out tokens. Only one token works for each account, and replacing the tokens of all on the list shuts a leaver out. The program doesn't start with a missing or short ADMIN_TOKEN.
- An edit of an option tells a field that's left out from a null, names the right field when it's refused, reads the recorded option and saves the new one.
- Starting a build gives it the right layout or the right refusal, reads the older build and saves the copy. Neither build then changes the other.
- Carried demands count in no answer, are hidden while their scene has a test, and come back unchanged when that's withdrawn.
- A work list or a roadmap changes no record, profiles are read in order of name, and `steps` keeps to its limits.
- The rules hold under simultaneous writes, the limits are enforced, and some large, tangled and half-tested games are answered in time.

One rule is checked at run time instead: before each search, the links that were read back all have to lead onward.

## Where things are

The code is in src/, and each module begins by saying what it's for.

- main.stet starts the server, database.stet has the tables, and access.stet says who may reach which rows.
- The routes that keep records are in accounts, games, abilities, builds, playtests, options and profiles. layout.stet checks a build's chapters, and carry.stet says what a new build takes from an older one.
- answers.stet has the routes of the four answers, which are made by finding (a check), work, report and roadmap. They work on the Build in game.stet, and use no database.
- advice.stet settles a verdict, diagnosis.stet finds the barriers, and trial.stet tries the fixes. gain.stet and playthrough.stet are there for the proofs.
- There are three searches. search.stet finds the furthest route, goal.stet a way to one scene, and shortest.stet the least work. They share menu.stet and picks.stet, and weigh routes with course.stet and cost.stet.

A module's tests are beside it, and model.tests has the plain model. src/api/ has the tests that call the server, and test/ has scripts that run the built program on the largest games. To check everything, run `stet prove --thorough` and then `stet test --thorough --scripts`.
