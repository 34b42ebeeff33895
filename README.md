# Can This Player Finish

An HTTP service on Postgres that compares a game's challenges with a player's abilities. Testers record what each scene demands, and designers record options that replace those demands with others. The service finds compatible settings and a route through the required chapters, or else the first scene that blocks the player. It also lists all the work that a blocked player needs. Producers see which fixes would help the most profiles, and a roadmap of where to start.

## Running it

Build it with `stet build`, and start it on an empty database (Postgres 14 or later). It listens on 127.0.0.1:8080, unless HOST or PORT is set.

    export ADMIN_TOKEN=$(openssl rand -hex 16)
    DATABASE_URL=postgres://localhost/finish tmp/main &

Then describe a game, and ask about a player:

    api() { curl -s -X "$1" "127.0.0.1:8080$2" -H "Authorization: Bearer $ADMIN_TOKEN" ${3:+--json "$3"}; }
    game=/games/$(api POST /games '{"title": "Lighthouse"}' | cut -d '"' -f 4)
    api PUT $game/abilities/hearing '{"description": "1 hears a loud cue, 2 a faint one"}'
    api PUT $game/abilities/reading '{"description": "1 reads a word, 2 keeps up with dialogue"}'

    build=$game/builds/1.0
    api PUT $build '{"chapters": [{"name": "shore", "scenes": [{"name": "dock"}, {"name": "bell"}]}]}'
    api PUT $build/scenes/dock/test '{"demands": {}}'
    api PUT $build/scenes/bell/test '{"demands": {"hearing": 2}}'
    api PUT $build/options/captions '{"replaces": ["hearing"], "introduces": {"reading": 2}}'

    api POST $build/check '{"abilities": {"reading": 2}}'
    # {"verdict":"can_finish","settings":["captions"],"route":[…],"unknown_scenes":[]}

    api PUT $game/profiles/deaf-child '{"abilities": {"reading": 1}}'
    api GET $build/check/deaf-child
    # {"verdict":"blocked",…,"first_blocking_scene":{"chapter":"shore","scene":"bell","barriers":[…]},…}
    api GET "$build/report?fixes=1"
    # {…,"fixes":[{"kind":"drop_demand","scene":"bell","ability":"hearing","would_finish":["deaf-child"],…}],…}
    api GET $build/work/deaf-child
    # {"work":[{"chapter":"shore","scene":"bell","ability":"hearing","demanded":2,"player_has":0}],"after":{"verdict":"can_finish",…}}
    api GET "$build/roadmap?steps=10"
    # {"steps":[{"for":"deaf-child","drop":[…],"would_finish":["deaf-child"],"would_be_unknown":[]}],"still_blocked":[],"still_unknown":[]}

The next build can start from that one:

    api PUT $game/builds/1.1 '{"from": "1.0"}'
    api GET $game/builds/1.1/scenes
    # […,{"name":"bell",…,"status":"unknown","carried":{"from":"1.0","demands":{"hearing":2}}}]

## Describing a game

- **Abilities** are the game's own. A level is a whole number from 0, and a higher one is always harder, so count reaction speed and not reaction time. A player meets a demand if their level is at least as high.
- **A build** lists chapters in order, and each is required unless it has `"required": false`. A chapter begins at its first scene. A scene leads to the one after it, unless `next` lists the later scenes of its chapter that a player can choose from. `"next": []` ends the chapter.
- **A build that's started `from` another** has that one's layout, unless it's sent `chapters` too. It gets a copy of every option, whose `only_in` loses the scenes that are gone. A scene of the same name shows its old demands as `carried`, with the build that they were recorded in, whenever it has no test of its own. It's then unknown, and its carried demands count in no answer. A test hides them, and withdrawing it brings them back. To confirm them, send `carried.demands` as the test's `demands`.
- **An option** `replaces` demands on some abilities, at any level, and `introduces` others. It may name options that it `excludes`, and scenes that it works `only_in`. An edit replaces the whole option, so it has to give `excludes` if the option's own names anything, and `only_in` if the option has one, even an empty one. Otherwise it gets 400, and changes nothing. To clear them, send `"excludes": []` or `"only_in": null`.
- **A verdict** is `can_finish`, `blocked`, or `unknown` if nothing is known to stop the player but every way through has an untested scene.
- **The barriers** of a blocking scene are the demands that would have to go: drop them all and the player gets past it, but not if any one stays. A check goes through the scene's unmet demands in order of name. It leaves one out if some suitable, compatible settings get the player there, by any route, and replace both it and all that were already left out. So where two demands' options are rivals, only the later name is listed.
- **A barrier's options** are all those that would replace it there, each with why it can't be used. `demands_too_much` names what the player can't do. `clashes_with` names the option's rivals in one set of settings, the same for the whole answer, that gets the player there, replaces all that was left out, and has no needless option. That set may differ from `settings`, which are only for the route shown.
- **A fix** is `drop_demand` (one demand in one scene), `skip_scene`, or `drop_everywhere` (one ability in all scenes). Each lists the profiles that `would_finish`, `would_be_unknown` or `would_get_further`. Fixes that change the most verdicts come first, counting the first two lists together. The report also says how many profiles' routes have each untested scene.
- **A work list** is a shortest list of demands to drop so that a player is no longer blocked, over all routes and all suitable, compatible settings. It goes in the build's order, and then by ability. `after` is what a check would answer with those demands dropped.
- **A roadmap** has up to `steps` steps, from 1 to 20. Each supposes that the earlier ones are done, and drops the work list of the blocked profile whose list is then shortest. It lists all who `would_finish` or `would_be_unknown` from that step on, and weren't already. Last come those who are `still_blocked` after all the steps, and those who are `still_unknown`, whether a step made them so or they already were. Each list goes by name, and everyone else could then finish.
- **`"cut_short": true`** marks a check, work list, report or roadmap that rests on a search which reached its limit. A list may then be longer than it has to be, or a route have more untested scenes. Verdicts and credits are still exact. It takes more than nine options with rivals.

## Routes

Every request carries a bearer token. Staff, such as the holder of ADMIN_TOKEN, add an account by `POST /accounts` with `{"name", "role": "member" or "staff"}`, and get its token by `POST /accounts/:id/token`. That works on any account but the admin's, so staff have to be trusted with every game. `GET /accounts` shows staff every account as `{"id", "name", "role"}`, lowest id first. Any account may `POST /games`, which makes it that game's producer, and `GET /games` lists its games.

A game's members are viewers, testers, designers or producers. A producer may use every route.

| Under `/games/:game` | Who |
|-|-|
| `GET /members`, `/abilities`, `/builds`, `/builds/:build/scenes`, `/builds/:build/options` | any member |
| `POST /builds/:build/check`, `/builds/:build/work` | any member |
| `PUT /abilities/:ability` | tester, designer |
| `PUT`, `DELETE /builds/:build/scenes/:scene/test` | tester |
| `PUT /builds/:build`, and `PUT`, `DELETE /builds/:build/options/:option` | designer |
| `GET /profiles`, and `PUT`, `DELETE /profiles/:profile` | producer |
| `GET /builds/:build/check/:profile`, `/builds/:build/report?fixes=20` | producer |
| `GET /builds/:build/work/:profile`, `/builds/:build/roadmap?steps=10` | producer |
| `PUT` (with `{"role"}`), `DELETE /members/:account` | producer |
| `DELETE /builds/:build`, and `DELETE` of the game itself | producer |

Accounts, games, members and builds come in pages of 100. Pass a page's `next` as `?after=`. An error is `{"error"}`, with a `code` or a `field` where that helps.

## Shutting someone out

A new token ends an account's last one. So for a member, call `POST /accounts/:id/token`, and don't pass the new token on.

Staff may have added spare accounts, or taken the token of any account but the admin's. So when one of them leaves:

1. Make every copy of the service reachable by you alone until step 3 is done. Otherwise a staff token that you haven't replaced yet can take an account that you already have. If they knew ADMIN_TOKEN, restart with a new one.
2. As the admin, read every page of `GET /accounts`.
3. Call `POST /accounts/:id/token` for every account but the admin's, members as well as staff.
4. Give each person who stays their new token, and throw the others away. Go by id, since a spare account can have the same name as a real one.

The accounts stay on the list and keep their seats, but nobody can sign in to one whose token was thrown away.

## What's proved, and what's tested

The proofs cover every player and every build, from a build's records to the answer about it. They have these limits:

- Reading a request, fetching the right records and profile, and writing the JSON are only tested.
- An answer is right if one is given, but it may not come in time. NOTES.md lists the games that are known to take too long.
- Nothing is proved about how seldom an answer is cut short, or how near the best it then is. Such a work list can be many times as long as it has to be.

Below, *usable settings* are one set of options for the whole game. No two of them exclude each other, and the player meets every demand that they introduce, without help from another option. *Further* goes by the order in which the build lists its scenes.

**Proved of a layout** (src/layout.stet):

- One that's accepted has a required chapter, and keeps the scenes, order and links that were sent. No name of a chapter or a scene is used twice, and each link leads onward within its chapter.
- Each scene is judged by its own test, and is untested if it has none.
- A scene of a required chapter leads to just those that it links to. If it ends its chapter, it leads to the start of the next required one. Only the last required chapter leads to the end of the game.

**Proved of editing an option,** given the recorded one and what was sent (src/options.stet):

- If an edit is accepted, an `excludes` or `only_in` that it left out is as it was. It's only refused for leaving one out if that would have cleared it.

**Proved of starting a build,** given the older one's records and the new one's scenes (src/carry.stet):

- It gets just the older build's options. Each is unchanged, exclusions and all, except that its `only_in` loses just the scenes that the new build lacks. None works in a scene where it didn't before.
- Each scene carries the demands of the older build's test of it, under that build's name. With no such test, it carries what the older build carried for it, if anything.

**Proved of a check** (src/advice.stet, src/finding.stet and src/playthrough.stet):

- The player meets every demand that a recommended option introduces.
- No two recommended options exclude each other.
- Every untested scene is listed as unknown, and none is shown as passable.
- The route follows the game's links from its start. If the verdict is `can_finish`, it has each required chapter's first scene and one that ends that chapter. All its scenes are then tested, and the player meets each of their demands or a recommended option replaces it there.
- If any usable settings would let the player finish through tested scenes alone, the verdict is `can_finish`. If it's `blocked`, the route's last scene does block them, and no usable settings get further, even through untested scenes.
- Unless the check is marked as cut short, no route that gets as far has fewer untested scenes.
- A `blocked` answer names the blocking scene and at least one barrier, with the level that's demanded and the player's own. No other answer has a blocking scene.
- If the listed barriers were all dropped from that scene, some usable settings would get the player past it. If any one of them stayed, none would.
- A barrier lists just the options that would replace it there. Under each option, `demands_too_much` has just the abilities that it asks too much of.
- Each option's `clashes_with` has just its rivals in one set of usable settings. That set gets the player past the scene once the barriers are dropped, and has no needless option.
- Each option under a barrier has at least one of those two reasons, unless it excludes itself. That the service refuses to record such an option is only tested.

**Proved of the report** (src/report.stet, with what it means to help in src/gain.stet):

- It lists every profile, with the verdict and the first blocking scene that a check of the same records gives.
- Each listed fix helps someone, and is credited with exactly the profiles that it would let finish, make unknown or get further.
- A fix that would help someone by itself is only left out if the list already has as many as were asked for. A fix only takes known demands away, so skipping an untested scene doesn't count as help.
- It's marked as cut short if any profile's check is.

**Proved of a work list** (src/work.stet, with what it means to be enough in src/cost.stet):

- `after` is a check of the build with just the listed demands dropped, in which untested scenes are still untested. It may be `unknown` but is never `blocked`, and all that's proved of a check holds of it.
- The list is empty if the player isn't blocked, and only then.
- Each entry is a demand that the player doesn't meet, with its level and their own. It's on the route of `after`, and isn't replaced there by its settings.
- Unless it's marked as cut short, no shorter list would do, and none as short leaves fewer untested scenes on the route.

**Proved of a roadmap** (src/roadmap.stet):

- Each step is for a profile that's blocked after the earlier steps, and drops enough that they're no longer blocked. Their verdict may then be `unknown`.
- It's credited with exactly the profiles whose verdict it changes, each under its new verdict. Nobody is said to finish unless they'd have a route of tested scenes.
- Unless the roadmap is marked as cut short, each step's list is the shortest that would unblock anyone who's still blocked. A tie goes to the first in the list of profiles.
- It has as many steps as were asked for, or fewer if nobody is left blocked. `still_blocked` has just those who are blocked after the last, and `still_unknown` just those who are then unknown. Everyone else could then finish through tested scenes.

**Only tested,** on random games, against a plain model that tries every choice of options, every route and every fix:

- The order of the fixes, and so which are kept when the list is cut short: none that's left out changes more verdicts than one that's shown, and none is listed twice.
- The report's untested scenes, with their order and `on_routes`.
- That a valid layout is accepted, that a small game's answers aren't cut short, and that `settings` has no needless option.
- Which of two rival demands is the barrier, the order of the barriers and their reasons, and that no tested scene is among a check's `unknown_scenes`.
- The order of a work list's entries and of a roadmap's profiles, that none is listed twice, and that of equally good lists a step drops the one that the profile's work list shows.
- Saving a build's records and a profile, and reading the right ones back.

**Only tested,** through the server:

- Keeping games apart, and what each role may see and change. One test finds the routes by itself, so it covers new ones, but it leaves out the three under `/accounts`. Two others compare whole replies before and after a profile or another game is added, on the routes that they list.
- Who may add and list accounts and hand out tokens, that only one token works for each account, and that replacing the tokens of all on the list shuts a leaver out.
- Editing an option: telling a field that's left out from a null, which field a refusal names, reading the recorded option and saving the new one.
- Starting a build: its layout, its refusals, reading the older build and saving the copy, and that neither build then changes the other.
- That carried demands count in no answer, are hidden while their scene has a test, and come back unchanged when that's withdrawn.
- That a work list or a roadmap changes no record, that profiles are read in order of name, and the limits on `steps`.
- Simultaneous writes, the limits, and the time that large, tangled and half-tested games take.

**Checked at run time:** before each search, that the links which were read back all lead onward.
