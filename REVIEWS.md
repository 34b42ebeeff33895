# Reviews

## 2027-01-07, at 14dc9e3

I found one bug, which is about time. I found no wrong answer, lost data, leak or panic.

### What I tried

- 1,000 small random games through the server, each in a build whose `from` was then deleted. Checks, reports, work lists and roadmaps all agreed with a brute-force model of my own. It didn't compare a check's barriers.
- Repeated and unknown JSON keys, nulls, NULs, levels up to 2^63, things named `null`, odd ids and queries, and paging through over 200 games, builds and members.
- The routes of a game as a viewer, tester, designer, stranger, admin and nobody. Repeats, with and without an idempotency key.
- 32 writers at once, and 300 races between two starts of one build, changes to the older one's options and its deletion.
- Killing the server while it copied a build of 1,000 scenes and 200 options. After a restart, the finished copies were whole and the other wasn't there.
- Games at every limit, and many shapes of rival options. I didn't try a database outage.

### Bug: a roadmap with no rival options sometimes gets 504

**Input.** `GET …/roadmap`, with no other caller, on this game. All names have 64 characters.

- There are 200 abilities, and one chapter of 1,000 scenes, each of which links to the next 50.
- Each scene demands 30 random abilities, at levels from 2 to 9.
- Each of 200 options replaces the same 150 abilities, introduces all 200 at level 1, and lists every scene in `only_in`. None excludes another.
- Each of 500 profiles has every ability, at a random level from 1 to 5.

**Right answer.** Ten steps, within 30 s. NOTES.md says: "Ten steps for 500 profiles and 1,000 scenes with no rival options have to come within it."

**What it did.** A release build answered 504 in 3 tries of 8, and took 12 to 29 s in the others. Times for the same request varied threefold on this 4-core machine, so try it several times. `steps=20` got 504 in both tries.

A game whose options introduce just two abilities got 504 in 1 try of 5, on `tmp/main`. Its options replace all 200 abilities in the first 100 scenes, and its profiles' levels go up to 9.

### For the owner to decide

None of these breaks a stated rule, but each could hurt a user. In the first two, every ability has one option, and the options come in separate pairs of rivals.

1. **Is a 504 acceptable on smaller games than NOTES.md lists?** It speaks of dense exclusions, 500 profiles or hundreds of rivals. Its 11 actions for 10 buttons and its ways through one chapter (I tried 26) do get 504, and one such profile loses the whole report. So do these:
   - A report on **one profile** with no abilities, whose check takes 0.7 s. There are 40 pairs, and 200 chapters with three ways each. Each way demands one random ability.
   - A roadmap of **one step, with 9 pairs**. There are 1,000 scenes in a row, which demand both abilities of each pair in turn, and 500 profiles with no abilities. One work list takes 0.08 s.
   - A roadmap with 40 pairs, and 300 scenes in a row that each demand five random abilities. Each of 500 profiles has a random quarter of the abilities.
2. **Should a work list search for longer before it's cut short?** I got 9 entries where 1 would do, after just 0.03 s of the 30 s. It was marked `cut_short`. The player has no abilities, and there are 30 pairs and 120 chapters with three ways each. Each way demands one random ability, drawn so that one choice of settings opens every chapter. The first scene has one demand with no option.
3. **Should answers mention carried demands that would block a player?** With `bell` recorded as hearing 2, a deaf player is `blocked`. In a build started from that one they're `unknown`, their work list is empty, and the roadmap is `{"steps": [], "still_blocked": []}`, just as if everyone could finish. This is the first open question in NOTES.md.
4. **Should withdrawing a test bring its scene's carried demands back?** A tester who records the wrong scene and withdraws it erases what that scene carried. If the older build has been deleted, those demands are gone for good. This is the second open question.

## 2027-01-07, a second review, at e3a48f7

I looked where the first review didn't, and found no new bug. The code hasn't changed since then, so its bug and its questions still stand. I didn't try them again.

### What I tried

All of it went through `tmp/main`.

- 4,000 checks and work lists on 1,000 random games with up to 14 options, against a brute-force model of my own. All agreed, as did the barriers, their options and the reasons in the 1,971 blocked answers.
- A database that dropped every connection, and one that stopped answering. Requests got 503, at once or after 12 s, and the server recovered by itself.
- Cutting some 800 database connections at random, some just after a commit. Each copy of a build was whole or absent, no check was wrong, and retries with an idempotency key added no game twice.
- Two servers on one database, racing: producers who unseat each other, deleting a game while it gains a member, deleting an option while another comes to exclude it, and filling the last places for abilities, options and profiles. Every rule held.
- One account sending up to 200 hopeless checks at once. Another game's check still took 0.02 s, and a search stopped when its caller hung up.
- An upgrade from b99ce34, with the old server still running beside the new one. The answers stayed the same.
- A check with an 80 MB answer, eight at once (the server took 2 GB), and a chain of 100 copies of the largest build, whose game was then deleted in 1 s.
- 24 plausible games with up to 450 scenes, options in groups of rivals, and 100 profiles. Every answer took under 0.1 s. A report on 490 blocked ways and 500 profiles took 15 s.
- Paging through games with the same long or odd title, odd spellings of numbers, keys and paths, and `HEAD` on routes that a viewer may not read.

### For the owner to decide

I saw each of these. The first four follow from the notes or from what `PUT` means, but each could hurt a user.

1. **Should the report leave out the fix that helps the most profiles?** Fixes rank by `would_finish` first, so in a partly tested build, letting one profile finish beats unblocking any number. SPEC.md asks for those that "help the most profiles".
   - The first chapter has two ways: one demands grip, and the other is untested. Then come seven scenes that each demand their own ability, and `bell`, which demands hearing. There are no options.
   - 100 profiles lack just grip and hearing. Seven others each lack just one of the seven abilities.
   - All 20 fixes in the default report help one profile each. Dropping hearing from `bell`, which unblocks 100, is 22nd and isn't shown. The roadmap does have it.
2. **Should editing an option drop its exclusions without a word?** `one-hand` excludes `auto-aim`, which doesn't name it back, and a player who needs both is `blocked`. Send `one-hand` again with no `excludes`: it gets 204, and the player is told to turn both on. Leaving out `introduces` is refused, by contrast.
3. **Should an answer say that a profile is silent about an ability?** Save a profile, then add the ability `vision` and record a scene that demands it. The profile is `blocked`, with `"player_has": 0`, just as if someone had recorded that they can't see.
4. **How is a staff member who leaves shut out?** No route lists, demotes or deletes accounts. One added a second staff account, and I then replaced their own token. With the second, they still took a producer's token and read that game's profiles.
5. **Should `/healthz` notice the database?** It answered 200 all through both outages.

Three smaller things, which I don't count as bugs:

- If the database's reply to a commit is lost, starting a build gets 503 though the whole build is there. NOTES.md says that a failed request leaves none, but the reply does warn that "it may have been done".
- Just after such a 503, a retry of `POST /games` with the same idempotency key got 500, 4 times in 800 games. A later retry got 201.
- Four callers kept starting builds from the largest one, while others changed it 300 times a second. That took up to 16 s, and 2 of 16 got 503. One caller alone took under 3 s, as NOTES.md says.
