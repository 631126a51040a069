# Reviews

## 2027-01-08, at 59d9095
One bug, which is a slow diagnosis. No wrong answer was found.

### What was tried
All of it was from programs that import the package, built with `stet build`.
- 20,000 random machines of up to 72 states, with refused inputs, saves that change the state, restores that fail and states that forbid saving. Scripts had up to 39 inputs, and few continuations. All 67,688 failures and 28,805 causes replayed to a difference, with none before their save points. No single cut left a cause failing, no forbidden save was made, and `duplicate` never changed the text of a diagnosis.
- README.md's examples, optional states and inputs, odd text as inputs, the same script twice, and options at their edges.
- A lost seed beside fights that forbid saving, damage that takes 200 resumes, long timers, a cooldown between saves, and recordings of up to 4,000 inputs.

### Bug: a diagnosis takes minutes when many failures share one long lead-in
**Input.** The state is a number of coins, which is observed and can be duplicated. `coin` adds one, and `walk` does nothing. The save writes `coins.with_commas()`, and the restore reads it by `to_int()` or fails with "not a number". So every save from 1,000 coins on is lost. The script is `coin, walk` over and over, and the options are the defaults.

**Right answer.** One cause, after 1,000 `coin`s, in seconds. Every failure comes down to that same trial, and the first 2,000 inputs give it in a second.

**What it did.** It gave one cause each time, but each further failure added 55 to 80 ms:

| Inputs | Failures | `check` | `diagnose` |
|-|-|-|-|
| 2,000 | 2 | 0.9 s | 1.0 s |
| 2,500 | 502 | 0.8 s | 28 s |
| 3,000 | 1,002 | 1.6 s | 77 s |
| 4,000 | 2,002 | 2.0 s | 156 s |

The last two shared the machine with other runs. README.md does say that a failure which needs n inputs takes some n cuts, but its example takes 2.4 s. This is an ordinary mistake and recording, with the cheapest step there is.

### For the owner to decide
1. **Should a cut move a save back across a fight?** README.md says that one mistake may give two causes. With fights it can give one for each fight, which undoes what a diagnosis is for. That follows from the cuts that you chose, so it isn't listed as a bug.
   - Night falls after 1,000 inputs, only that is observed, and the save forgets the clock. The script is six `walk`s and then `fight, attack, attack, flee`, 100 times. If saving is allowed everywhere, there's 1 cause, with a lead-in of one input. If fights forbid it, there are **101 causes**, with lead-ins of up to 1,000 inputs, in 1 MB of text.
   - On a random recording of 1,000 inputs, a forgotten poison timer of 3, 10 or 30 inputs gave 2, 17 or 55 causes. If saving is allowed everywhere, each gave 1.
2. **Should a later save be tried where the saved run next allows one?** A cooldown between saves can hide a loss. Take the purse in tests/diagnosis.tests, whose `earn` doesn't mark it as changed, and let a save forbid another for 2 inputs. The script `[walk, earn, earn, earn, walk]` gets "No lost state was found." Yet replaying a save at 1, and then a save and resume at 3, shows 2 coins against 0. With a cooldown of 1 or none, points 2 to 4 are reported. README.md says that not every pair of points is tried, but not that a cooldown skips all of the pairs that are next to each other.
3. **May a cause name a save point where an uninterrupted run can't save?** NOTES.md allows it, after an earlier save or resume. It was so for 73 of the 28,805 causes above. They still replay, but their text gives no hint of it.
4. **Should callers be able to compare trials and reports by `==`?** The package's own tests do. In a program that got it by `stet add`, that doesn't compile for a trial, or for a failure, a report or a diagnosis, since `Trial` "has private fields and isn't declared `is Equal`". No page promises it.
