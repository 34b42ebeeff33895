# Can This Player Finish

An HTTP service on Postgres that compares a game's challenges with a player's abilities. Testers record what each scene demands, and designers record options that replace those demands with others. The service finds compatible settings and a route through the required chapters, or else the first scene that blocks the player. Producers see which fixes would help the most profiles.

## Running it

Build it with `stet build`, and start it on an empty database (Postgres 14 or later). It listens on 127.0.0.1:8080, unless HOST or PORT is set.

    export ADMIN_TOKEN=$(openssl rand -hex 16)
    DATABASE_URL=postgres://localhost/finish tmp/main &

Then describe a game, and ask about a player:

    api() { curl -s -X "$1" "127.0.0.1:8080$2" -H "Authorization: Bearer $ADMIN_TOKEN" ${3:+--json "$3"}; }
    game=/games/$(api POST /games '{"title": "Lighthouse"}' | cut -d '"' -f 4)
    api PUT $game/abilities/hearing '{"description": "1 hears a loud cue, 2 a faint one"}'
    api PUT $game/abilities/reading '{"description": "1 reads a word, 2 keeps up with dialogue"}'

    build=$game/builds/1.0
    api PUT $build '{"chapters": [{"name": "shore", "scenes": [{"name": "dock"}, {"name": "bell"}]}]}'
    api PUT $build/scenes/dock/test '{"demands": {}}'
    api PUT $build/scenes/bell/test '{"demands": {"hearing": 2}}'
    api PUT $build/options/captions '{"replaces": ["hearing"], "introduces": {"reading": 2}}'

    api POST $build/check '{"abilities": {"reading": 2}}'
    # {"verdict":"can_finish","settings":["captions"],"route":[…],"unknown_scenes":[]}

    api PUT $game/profiles/deaf-child '{"abilities": {"reading": 1}}'
    api GET $build/check/deaf-child
    # {"verdict":"blocked",…,"first_blocking_scene":{"chapter":"shore","scene":"bell","barriers":[…]},…}
    api GET "$build/report?fixes=1"
    # {…,"fixes":[{"kind":"drop_demand","scene":"bell","ability":"hearing","would_finish":["deaf-child"],…}],…}

## Describing a game

- **Abilities** are the game's own. A level is a whole number from 0, and a higher one is always harder, so count reaction speed and not reaction time. A player meets a demand if their level is at least as high.
- **A build** lists chapters in order, and each is required unless it has `"required": false`. A chapter begins at its first scene. A scene leads to the one after it, unless `next` lists the later scenes of its chapter that a player can choose from. `"next": []` ends the chapter.
- **An option** `replaces` demands on some abilities, at any level, and `introduces` others. It may name options that it `excludes`, and scenes that it works `only_in`.
- **A verdict** is `can_finish`, `blocked`, or `unknown` if nothing is known to stop the player but every way through has an untested scene.
- **The barriers** of a blocking scene are the demands that would have to go: drop them all and the player gets past it, but not if any one stays. A check goes through the scene's unmet demands in order of name. It leaves one out if some suitable, compatible settings get the player there, by any route, and replace both it and all that were already left out. So where two demands' options are rivals, only the later name is listed.
- **A barrier's options** are all those that would replace it there, each with why it can't be used. `demands_too_much` names what the player can't do. `clashes_with` names the option's rivals in one set of settings, the same for the whole answer, that gets the player there, replaces all that was left out, and has no needless option. That set may differ from `settings`, which are only for the route shown.
- **A fix** is `drop_demand` (one demand in one scene), `skip_scene`, or `drop_everywhere` (one ability in all scenes). Each lists the profiles that `would_finish`, `would_be_unknown` or `would_get_further`. The report also says how many profiles' routes have each untested scene.

## Routes

Every request carries a bearer token. Staff, such as the holder of ADMIN_TOKEN, add an account by `POST /accounts` with `{"name", "role": "member" or "staff"}`, and get its token by `POST /accounts/:id/token`. Any account may `POST /games`, which makes it that game's producer, and `GET /games` lists its games.

A game's members are viewers, testers, designers or producers. A producer may use every route.

| Under `/games/:game` | Who |
|-|-|
| `GET /members`, `/abilities`, `/builds`, `/builds/:build/scenes`, `/builds/:build/options` | any member |
| `POST /builds/:build/check` | any member |
| `PUT /abilities/:ability` | tester, designer |
| `PUT`, `DELETE /builds/:build/scenes/:scene/test` | tester |
| `PUT /builds/:build`, and `PUT`, `DELETE /builds/:build/options/:option` | designer |
| `GET /profiles`, and `PUT`, `DELETE /profiles/:profile` | producer |
| `GET /builds/:build/check/:profile`, `/builds/:build/report?fixes=20` | producer |
| `PUT` (with `{"role"}`), `DELETE /members/:account` | producer |
| `DELETE /builds/:build`, and `DELETE` of the game itself | producer |

Games, members and builds come in pages of 100. Pass a page's `next` as `?after=`. An error is `{"error"}`, with a `code` or a `field` where that helps.

## What's proved, and what's tested

These are proved of a check, for every player and every build whose chapters have been joined into one list of scenes:

- The player meets every demand that a recommended option introduces.
- No two recommended options exclude each other.
- Every untested scene is listed as unknown, and none is shown as passable.
- The route follows the game's links from its start. If the verdict is `can_finish`, it reaches the end, all its scenes are tested, and the player meets each of their demands or a recommended option replaces it there.
- If any suitable, compatible settings would let the player finish, the verdict is `can_finish`. If it's `blocked`, the route's last scene does block them, and no such settings get further, even through untested scenes.
- If the listed barriers were all dropped from that scene, some suitable, compatible settings would get the player past it. If any one of them stayed, none would.
- Each option under a barrier has at least one reason against it, unless some option excludes itself, which the service refuses to record.

These are only tested:

- Joining the chapters, leaving out needless options, and all of the producers' report. They're compared on random games with a plain model that tries every choice of options, every route and every fix.
- Which of two rival demands is the barrier, the barriers' order and levels, and that each lists all its options, with the right abilities and rivals as reasons. These are compared with the same model.
- Reading the right build's records from the database, roles, keeping games apart, simultaneous writes and the limits.

That a build's links all lead onward is checked when it's saved, and again before each search.
