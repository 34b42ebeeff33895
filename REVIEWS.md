# Reviews

## 2027-01-07, at 14dc9e3

I found one bug, which is about time. I found no wrong answer, lost data, leak or panic.

### What I tried

- 1,000 small random games through the server, each in a build whose `from` was then deleted. Checks, reports, work lists and roadmaps all agreed with a brute-force model of my own. It didn't compare a check's barriers.
- Repeated and unknown JSON keys, nulls, NULs, levels up to 2^63, things named `null`, odd ids and queries, and paging through over 200 games, builds and members.
- The routes of a game as a viewer, tester, designer, stranger, admin and nobody. Repeats, with and without an idempotency key.
- 32 writers at once, and 300 races between two starts of one build, changes to the older one's options and its deletion.
- Killing the server while it copied a build of 1,000 scenes and 200 options. After a restart, the finished copies were whole and the other wasn't there.
- Games at every limit, and many shapes of rival options. I didn't try a database outage.

### Bug: a roadmap with no rival options sometimes gets 504

**Input.** `GET …/roadmap`, with no other caller, on this game. All names have 64 characters.

- There are 200 abilities, and one chapter of 1,000 scenes, each of which links to the next 50.
- Each scene demands 30 random abilities, at levels from 2 to 9.
- Each of 200 options replaces the same 150 abilities, introduces all 200 at level 1, and lists every scene in `only_in`. None excludes another.
- Each of 500 profiles has every ability, at a random level from 1 to 5.

**Right answer.** Ten steps, within 30 s. NOTES.md says: "Ten steps for 500 profiles and 1,000 scenes with no rival options have to come within it."

**What it did.** A release build answered 504 in 3 tries of 8, and took 12 to 29 s in the others. Times for the same request varied threefold on this 4-core machine, so try it several times. `steps=20` got 504 in both tries.

A game whose options introduce just two abilities got 504 in 1 try of 5, on `tmp/main`. Its options replace all 200 abilities in the first 100 scenes, and its profiles' levels go up to 9.

### For the owner to decide

None of these breaks a stated rule, but each could hurt a user. In the first two, every ability has one option, and the options come in separate pairs of rivals.

1. **Is a 504 acceptable on smaller games than NOTES.md lists?** It speaks of dense exclusions, 500 profiles or hundreds of rivals. Its 11 actions for 10 buttons and its ways through one chapter (I tried 26) do get 504, and one such profile loses the whole report. So do these:
   - A report on **one profile** with no abilities, whose check takes 0.7 s. There are 40 pairs, and 200 chapters with three ways each. Each way demands one random ability.
   - A roadmap of **one step, with 9 pairs**. There are 1,000 scenes in a row, which demand both abilities of each pair in turn, and 500 profiles with no abilities. One work list takes 0.08 s.
   - A roadmap with 40 pairs, and 300 scenes in a row that each demand five random abilities. Each of 500 profiles has a random quarter of the abilities.
2. **Should a work list search for longer before it's cut short?** I got 9 entries where 1 would do, after just 0.03 s of the 30 s. It was marked `cut_short`. The player has no abilities, and there are 30 pairs and 120 chapters with three ways each. Each way demands one random ability, drawn so that one choice of settings opens every chapter. The first scene has one demand with no option.
3. **Should answers mention carried demands that would block a player?** With `bell` recorded as hearing 2, a deaf player is `blocked`. In a build started from that one they're `unknown`, their work list is empty, and the roadmap is `{"steps": [], "still_blocked": []}`, just as if everyone could finish. This is the first open question in NOTES.md.
4. **Should withdrawing a test bring its scene's carried demands back?** A tester who records the wrong scene and withdraws it erases what that scene carried. If the older build has been deleted, those demands are gone for good. This is the second open question.
