# Reviews

## 2027-01-08, at 59d9095
One bug, which is a slow diagnosis. No wrong answer was found.

### What was tried
All of it was from programs that import the package, built with `stet build`.
- 20,000 random machines of up to 72 states, with refused inputs, saves that change the state, restores that fail and states that forbid saving. Scripts had up to 39 inputs, and few continuations. All 67,688 failures and 28,805 causes replayed to a difference, with none before their save points. No single cut left a cause failing, no forbidden save was made, and `duplicate` never changed the text of a diagnosis.
- README.md's examples, optional states and inputs, odd text as inputs, the same script twice, and options at their edges.
- A lost seed beside fights that forbid saving, damage that takes 200 resumes, long timers, a cooldown between saves, and recordings of up to 4,000 inputs.

### Bug: a diagnosis takes minutes when many failures share one long lead-in
**Input.** The state is a number of coins, which is observed and can be duplicated. `coin` adds one, and `walk` does nothing. The save writes `coins.with_commas()`, and the restore reads it by `to_int()` or fails with "not a number". So every save from 1,000 coins on is lost. The script is `coin, walk` over and over, and the options are the defaults.

**Right answer.** One cause, after 1,000 `coin`s, in seconds. Every failure comes down to that same trial, and the first 2,000 inputs give it in a second.

**What it did.** It gave one cause each time, but each further failure added 55 to 80 ms:

| Inputs | Failures | `check` | `diagnose` |
|-|-|-|-|
| 2,000 | 2 | 0.9 s | 1.0 s |
| 2,500 | 502 | 0.8 s | 28 s |
| 3,000 | 1,002 | 1.6 s | 77 s |
| 4,000 | 2,002 | 2.0 s | 156 s |

The last two shared the machine with other runs. README.md does say that a failure which needs n inputs takes some n cuts, but its example takes 2.4 s. This is an ordinary mistake and recording, with the cheapest step there is.

### For the owner to decide
1. **Should a cut move a save back across a fight?** README.md says that one mistake may give two causes. With fights it can give one for each fight, which undoes what a diagnosis is for. That follows from the cuts that you chose, so it isn't listed as a bug.
   - Night falls after 1,000 inputs, only that is observed, and the save forgets the clock. The script is six `walk`s and then `fight, attack, attack, flee`, 100 times. If saving is allowed everywhere, there's 1 cause, with a lead-in of one input. If fights forbid it, there are **101 causes**, with lead-ins of up to 1,000 inputs, in 1 MB of text.
   - On a random recording of 1,000 inputs, a forgotten poison timer of 3, 10 or 30 inputs gave 2, 17 or 55 causes. If saving is allowed everywhere, each gave 1.
2. **Should a later save be tried where the saved run next allows one?** A cooldown between saves can hide a loss. Take the purse in tests/diagnosis.tests, whose `earn` doesn't mark it as changed, and let a save forbid another for 2 inputs. The script `[walk, earn, earn, earn, walk]` gets "No lost state was found." Yet replaying a save at 1, and then a save and resume at 3, shows 2 coins against 0. With a cooldown of 1 or none, points 2 to 4 are reported. README.md says that not every pair of points is tried, but not that a cooldown skips all of the pairs that are next to each other.
3. **May a cause name a save point where an uninterrupted run can't save?** NOTES.md allows it, after an earlier save or resume. It was so for 73 of the 28,805 causes above. They still replay, but their text gives no hint of it.
4. **Should callers be able to compare trials and reports by `==`?** The package's own tests do. In a program that got it by `stet add`, that doesn't compile for a trial, or for a failure, a report or a diagnosis, since `Trial` "has private fields and isn't declared `is Equal`". No page promises it.

## 2027-01-08, at b1d707e
A second look at the same code, mostly at saves that depend on chance. It found two bugs, and the slow diagnosis above is still open.

### What was tried
All of it was from programs that import the package, built with `stet build`.
- 20,000 random machines with states that forbid saving, and a restore or a step that goes wrong by chance. Nothing panicked, no forbidden save was made, and every failure was under a cause. A complete save was never called unsafe, and no plain resume was blamed at a point that it restores correctly.
- Lost seeds and restores that fail now and then, at odds from 1 in 2 to 1 in 100,000.
- A save slot in a real file, a diagnosis inside a check, 5,000 kinds of input, and 10,000 scripts of 20 inputs (47 s, 880 MB).
- Forgotten clocks and keys on up to 10,000 inputs, and a drift that takes 1,000 resumes.

### Bug 1: a loss that depends on chance is called steady, and then doesn't replay
**Input.** `enter` goes into a room and sets the seed to 0. `open`, in the room, gives one loot if `seed % 6 == 0`, and leaves. `walk` does nothing, and only the loot is observed. The save keeps all but the seed, which the restore draws by `Random.below(1_000_000)`. The script is `[walk, enter, open, walk]`, and the options are the defaults.

**Right answer.** A warning that replays vary. README.md says that if the restore is random, "replays vary, `is_steady` is false", and rules 1 and 7 of NOTES.md promise that a steady failure or cause replays.

**What it did.** 236 checks of 1,000 gave no warning. 233 diagnoses of 1,000 gave a steady cause, and **3,887 of 23,300 replays of those found no difference**. So a regression test that's made from the cause passes one time in six with the save still broken. At odds of 1 in 20, 645 diagnoses of 1,000 gave a steady cause.

No count of replays can rule that out, but it also happens when the package has seen that this script's replays vary. With the script repeated 100 times, each of 20 diagnoses had 73 to 87 causes whose replays vary. Each put 7 to 14 steady causes ahead of them, and 3,172 of 19,700 replays of those found no difference.

### Bug 2 (minor): a plain resume is reported as a second session that has no first
**Input.** The state is a count, which is observed and saved in full. `open` adds one, and the restore fails with "busy" one time in 100. The script is `[walk, enter, open, walk]` ten times, with `breadth: 0`.

**Right answer.** A failure with no earlier resume is `:resume`, "unsafe to save and resume". README.md defines `:resume_after` as a run "that was already resumed at earlier points".

**What it did.** 11 checks of 100 had a stretch of `:resume_after([])`, printed as "Script 0, point 0: unsafe to save and resume at [] and again." With the default options it's rarer: 1 check of 200, for a lost seed that's rolled once, at odds of 1 in 100, on the last of 40 inputs.

### More inputs for the slow diagnosis
The scripts are random mixes of two inputs that do nothing else. Two other runs shared the machine.

| The mistake | Inputs | `check` | `diagnose` |
|-|-|-|-|
| A restore sets the clock to 0. The day is observed, and takes 1,000 inputs. | 2,000 | 0.8 s | 58 s |
| The same, with a day of 1,440 inputs. | 3,000 | 1.1 s | stopped at 150 s |
| Each restore adds 1 to a number, whose thousands are observed. | 2,000 | 0.4 s | 35 s |

### For the owner to decide
5. **Should adding scripts be able to hide a loss?** README.md's `Game` is unsafe on `[hit, charge]`. Give it a harmless input `aim(x)`, and add scripts that have 2,000 values of x between them, as a recorded mouse would. The report becomes "No lost state was found.", since `hit` is no longer among the continuations. Of 40 seeds, 4 were safe with 360 values, 15 with 1,000 and 27 with 2,000. Passing `[[hit]]` as a continuation finds it again. README.md doesn't say that an input which is in a script may never be tried.
6. **Should every input that misses a dirty flag be reported?** If neither `earn` nor `find` marks a purse as changed, `[walk, earn, walk, find, walk, earn]` gives point 2 alone, and one cause. Points 4 and 6 lose work in the same way. NOTES.md says that only a script's first is followed, but README.md and the report don't.
7. **Should a continuation that shows a loss be tried beyond its own stretch?** A save keeps the day, which is observed and takes 1,440 inputs, but not the time of day. On 2,000 inputs, points 1 to 1,439 are reported. Points 1,441 to 2,000 lose the time too, and pass as safe, though the continuation reported for point 1 is long enough to show it. README.md does say that a check is only a search.
8. **Should README.md warn that `==` ignores the order of a Map or a Set?** An inventory that's observed as a Map, and that comes back sorted after `[sword, apple]`, is reported safe. A player would see the change.
