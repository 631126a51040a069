# savecheck

A game, a simulation or a long job often forgets one small thing when it saves, and nobody notices until much later. This package finds those mistakes. It interrupts your program after every step, restores it from its own save, and compares what happens next with a run that was left alone.

Add it to a Stet program like this:

    stet add PATH/TO/savecheck local/savecheck

## Run a check

First describe your program as a *computation*, which says how to start, step, save, restore and observe it. Each step takes one *input*, such as a player's move. An *observation* is what a user could see of the state, and it's the only thing that's ever compared.

Then give `check` some *scripts*, which are lists of inputs. This is a whole program, and its save forgets that the fighter is charged:

```stet
import local/savecheck { Computation, Problem }

type Move = wait | charge | hit
data Fighter { score: Int = 0, is_charged: Bool = false }
data Game {}

Game is Computation {
  fn start(self) -> Fighter { Fighter {} }

  fn step(self, edit fighter: Fighter, move: Move) {
    match move {
      :wait => {}
      :charge => fighter.is_charged = true
      :hit => fighter = Fighter { score: fighter.score + if fighter.is_charged { 5 } else { 1 } }
    }
  }

  fn save(self, edit fighter: Fighter) -> Text { "{fighter.score}" }  // It forgets the charge.

  fn restore(self, saved: Text) -> Fighter {
    Fighter { score: saved.to_int() else fail Problem("not a score") }
  }

  fn observe(self, fighter: Fighter) -> Int { fighter.score }
}

fn main() {
  report = savecheck.check(Game {}, [[:wait, :charge, :wait, :hit, :wait]])
  Console.print("{report}")
}
```

It prints this report:

```text
Saving is unsafe in 1 stretch.

Script 0, points 2 to 3: unsafe to save and resume.
  Opened by charge, and closed by hit.
  The damage stays hidden for 1 to 2 inputs.
  To reproduce: save and resume at point 3, then continue with [hit].
    uninterrupted: 5
    interrupted:   1
```

The report and the rest of this page use these terms:
- A *point* is a place in a script where a save could be made. Point 2 comes after the first two inputs. Points and scripts are both numbered from 0.
- To *resume* is to restore a save and go on from it. "Save and resume" is the simplest of several *ways of saving*.
- A *trial* is a recipe for one interrupted run, which is saved in one of those ways at its *save point*. The inputs before that point are its *lead-in*, and those after it are its *continuation*.
- A *failure* is a trial with a *difference*, which is the first place where its run and an uninterrupted one show different things.
- A *stretch* is a row of points that each have a failure. The inputs that open and close it usually lead you to the mistake.

To *replay* a trial is to make its two runs again. These tests both fail until the save is mended, and the first prints the report:

```stet
test "saving loses nothing" {
  expect "{savecheck.check(Game {}, [[:charge, :hit]])}" == savecheck.all_clear
}

test "a charge survives a save" {
  trial = savecheck.Trial<Move>.new(lead_in: [:charge], continuation: [:hit])
  expect savecheck.replay(Game {}, trial) is none
}
```

demo/main.stet checks a game that saves JSON.

## Run a diagnosis

In a recording of real play, one mistake can give dozens of stretches. `diagnose` makes a check, and then groups its failures into *causes*. To try it, replace the `main` above with this one:

```stet
fn main() {
  diagnosis = savecheck.diagnose(Game {}, [[:wait, :charge, :wait, :hit, :wait, :charge], [:charge]])
  Console.print("{diagnosis}")
}
```

```text
Saving is unsafe at 4 points, from 1 cause.

Cause 1, at 4 points: unsafe to save and resume after [charge].
  Seen at: script 0, points 2 to 3; script 0, point 6; script 1, point 1.
  To reproduce: start with [charge], save and resume at point 1, then continue with [hit].
    uninterrupted: 5
    interrupted:   1
```

A diagnosis makes each failure's trial smaller, by one *cut* at a time. A cut removes inputs, drops an earlier save, switches to a plain save and resume, or moves the save back, either by one point or to the nearest point that allows saving. It's kept if the trial still fails in every replay, and shows no difference before its save point. Failures that end up with the same lead-in and way of saving are one cause.

Causes with more points come first. Mend what they name, and diagnose again.

## Write a computation

- **Observe all that a user could notice.** Leave out what saving is meant to change, such as a count of saves. Observations are compared by `==`, so observe a float's `bits()` if it can be NaN. Observing mustn't change anything.
- **Refuse an input that makes no sense,** since the package tries inputs in orders that no script has. To refuse one, have `step` fail with a `Problem`. The run goes on, and both runs have to refuse it with the same message.
- **A save or a restore may fail** with a `Problem` too. That makes its point unsafe.
- **A panic ends the check,** and names no point. To have it reported, run the step in `tasks.isolated` and fail with a `Problem`, as tests/resources.tests does.
- **State may be behind a port,** if `start` resets it. Runs never overlap. Have `restore` discard whatever a real restart would.
- **If the state is one plain value,** add `fn duplicate(self, fighter: Fighter) -> Fighter? { fighter }`. A check is then much faster on long scripts.

If your game can't be saved during a fight, say so with one more function, which mustn't change anything. Without it, saving is allowed everywhere.

```stet
fn allows_saving(self, hero: Hero) -> Bool { not hero.is_fighting }
```

Your `save` is then never called in a fight. Any run, including a replay, goes on without that save and its restore, and what it shows during the fight is still compared. A fight splits a stretch in two, and the report says that it was "still open when fight forbids saving". If no point of any script allows saving, the check panics, since nothing would be checked.

Uninterrupted runs have to agree on where saving is allowed. So if saves fill up slots that are outside the state, have `start` empty them. A run that has been saved may answer as it likes, so observe the answer if a restore has to keep it.

## What a check tries

`check` and `diagnose` both take `(computation, scripts, continuations = [], options = Options {})`. They interrupt each point that allows saving in each of these ways:

| `Saving` | What's done |
|-|-|
| `:resume` | Save, restore, and go on. |
| `:save_and_continue` | Save, and go on without restoring. |
| `:resume_repeatedly(n)` | Save and restore n times in a row. |
| `:save_repeatedly(n)` | Save n times, and restore the last. |
| `:resume_after(points)` | Resume a run that was already resumed at earlier points, each of them safe alone. |
| `:resume_after_saves(points)` | Resume a run that carried on from an earlier save, as with an autosave. |

After the save, they try the rest of the script, and then each of your `continuations`. They also make up three groups of continuations from the inputs that you've used: every short sequence, each input held down, and random mixes.

| Option | Default | Meaning |
|-|-|-|
| `breadth` | 64 | The most short sequences of each length, the most held inputs, and the most mixes. With 0, none are made up. |
| `depth` | 16 | The length of a held or a random continuation. |
| `seed` | 0 | The seed for the random continuations. |
| `repeats` | 3 | The n in the table above. |
| `confirmations` | 8 | How often a difference is replayed before it's blamed on saving. |

## What you get back

| `Report` | Meaning |
|-|-|
| `:safe` | No run that was tried showed a difference. |
| `:unsafe(stretches)` | Saving is unsafe in these stretches. |
| `:nondeterministic(disagreement)` | Two uninterrupted runs disagreed, so no point is blamed. If it was on whether saving is allowed, `first_allowed_saving` has the first run's answer. |
| `:inconclusive(trial, difference)` | An interrupted run differed once and never again, and nothing else was found. |

A stretch has its `script`, `saving`, `first` and `last` points, `opened_by` and `closed_by` inputs, and one of its `failures` for each point. `hidden_for()` gives the fewest and the most inputs that the damage took to show. `forbids_saving_before` and `forbids_saving_after` say whether it borders a point that doesn't allow saving.

A failure has a `trial` and a `difference`. `replay(computation, trial)` returns the first difference from the save point on, or none. It fails if uninterrupted runs disagree.

A diagnosis has the check's `report`, and its `causes` if that's unsafe. A cause has its own `trial` and `difference`, the `failures` that came down to it, their `places` in the scripts, and a `point_count()`.

### When saving depends on chance
A failure or a cause is *steady* if all of its replays showed the same difference. If a restore picks a new random seed, they won't. Then `is_steady` is false, and the report warns that the stretch's ends may be wrong. In a diagnosis, such a stretch is one cause, which isn't cut down and comes last.

A script *varies* once it has a failure that isn't steady, or two differences that don't repeat at all. It then gets a *harder look*: it's searched up to 16 more times, and a difference has up to 16 times `confirmations` replays in which to repeat. Its failures and causes are only steady if they repeat in all of those.

## Limits

### What a check can miss
A check is a search, so `:safe` doesn't prove that a save is complete.
- **An input may never be tried.** Continuations only use inputs from your scripts and `continuations`. If there are more distinct ones than `breadth`, as in a recording of a mouse, they use a sample. Each script then also gets the continuations that it would get alone. To be sure of an input, pass it in `continuations`.
- **A stretch may end early,** if no continuation that was tried shows its damage.
- **A continuation that shows a loss isn't tried beyond its own stretch.** Say that a save forgets the time of day, which only shows at midnight. The points after a script's last midnight can then pass as safe. To have it tried everywhere, pass it in `continuations`.
- **Not every pair of points is tried.** A loss that takes a resume at point 1 and the next at point 4 can pass as safe.
- **A cooldown between saves can hide a missed dirty flag.** A dirty flag tells a save that something has changed. To find an input that fails to set it, a check saves just before and just after each input, and a cooldown forbids the second save.
- **Only a script's first missed dirty flag is followed.** Mend it, and check again.
- **`==` ignores the order of an observed Map or Set.** If a user would see the order, observe a List.
- **Chance can pass for steady.** A loss that shows five times in six gets through 8 replays about one time in four. Raise `confirmations` for that.
- **A rare loss may come in scraps, or not at all.** For the cave in tests/losses_by_chance.tests, a loss in one fight of 100 gave the right stretch in all of 1,000 checks. At one fight of 300 it did in four checks of five, and at one of 1,000 hardly ever. Raise `depth` for that.
- **Uninterrupted runs may disagree unnoticed,** if it's rare, and that can also pass for a failure that isn't steady. A lasting change outside the state is only sure to be seen if it alters a run that's made again at the end, and comes between the two times that it's made. "Checked on every call", below, lists those runs.

### What the results can't tell you
- **Grouping is a guess.** One mistake may give two causes, as when a forgotten clock has one after `[walk]` and another after `[attack]`. A cut may also turn one mistake's failure into another's, so the counts are rough, and now and then a mistake gets no cause of its own.
- **A replay only compares from the save point on.** So a trial that you write by hand passes if the damage from an earlier save has healed by then.
- **A program that imports the package can't compare trials or reports by `==`.** That goes for failures and diagnoses too. Compare their parts, such as `lead_in()`, `continuation()` and `difference`, or a report's text.

### Time and memory
**A check's time grows with the square of a script's length,** so prefer several short scripts. These figures are for a tiny step, with `duplicate`:

| Inputs | Check | Diagnosis, with a failure at most points |
|-|-|-|
| 1,000 | 0.1 s | |
| 10,000 | 4 s | 8 s |
| 25,000 | | 45 s and 22 MB |
| 50,000 | 2 minutes and 30 MB | |

- More distinct inputs than `breadth` may double the time, and a harder look makes its script take 15 to 30 times as long.
- Damage that hides for very long is slow to check. A forgotten clock whose day takes 10,000 inputs takes 30 s.
- A diagnosis usually takes up to twice a check's time. A failure that needs more than 32 inputs is slow to cut down, so later failures of its script join it where one cut leads there. If many don't, as when they're in separate scripts, a diagnosis can take ten times as long as its check, or more.
- Some observations are kept until the end, to notice an outside change. With the default options and three kinds of input, that's up to 1,300 for each script, and three times that beyond the `breadth`. It grows with `depth` and `breadth`, and with how long damage hides off the script: 1,500 failures that each took 1,500 inputs to show, with a new observation at every one, took 290 MB.

## What's proved, and what's only tested

### Proved
The proofs cover a computation whose functions have no effects, and whose `duplicate` returns its state. The example above has no `duplicate`, so for one like that these promises are only tested. They're about calls that return: it isn't proved that a check or a diagnosis ends, or that it never panics.

These are proved of `check` and `replay`:
- **Each failure is real.** From its save point on, its two runs agree until the end of its continuation, and then differ just as it says. So saves that only look different are never reported.
- **Each failure replays.** `replay` gives the first difference from a trial's save point on, or none if there isn't one. For a reported failure, that's the reported difference, and the failure is steady.
- **No loss is missed that comes from saving at one point, and that the script shows.** If a point allows saving, and one of the first four ways of saving there changes what the rest of the script shows, that point is in one of the script's stretches.
- **No failure is at a point that doesn't allow saving.** `replay` finds no difference in a trial whose only save point doesn't allow it.
- **A stretch has one failure for each of its points,** and names the inputs just before and just after it. It says rightly whether the point on either side forbids saving. If that point allows it, the script shows no damage from that way of saving there.

These are proved of `diagnose`:
- **Each cause is real, and replays,** in the same sense as a failure.
- **The causes have as many failures between them as the report has,** and there are none unless the report is unsafe.

For such a computation, no report is `:nondeterministic` and `replay` doesn't fail, unless an observation isn't equal to itself, as a NaN isn't. That's the one exception to these promises, and what happens then is proved for just one sample computation of floats.

The claims are in savecheck.stet and proved.stet, and src/meaning.stet defines what a run shows. For any computation, the types rule out comparing two saves.

### Checked on every call
- A save is only made once that very state has allowed it.
- Just before its first save, a run has to show what the uninterrupted runs did, and agree with them on whether saving is allowed.
- A difference or a cut is replayed from the start, beside new uninterrupted runs, before it's believed.
- At the end, some uninterrupted runs are made again, and have to show what they did before. They are each script, each continuation from a script's first and last points, and the runs of each reported failure and each cut-down trial. Each script also has to allow saving at the same points as before.

### Only tested
- Everything about computations that have no `duplicate`, or that use ports or chance, is only tested. That includes runs that disagree, lasting changes, `:inconclusive`, steadiness and the harder look.
- It's only tested that a complete save gets `:safe`. It's proved to get no stretch.
- Finding damage is only tested where it takes another continuation than the script, or saves at two points. So is where such a stretch ends.
- It's only tested that a diagnosis's report is the check's, that each failure is under exactly one cause, and that no single cut leaves a cause failing. So are the grouping, the places and the order of causes, and the time that cutting takes.
- It's only tested that a trial's earlier saves show no difference before its save point, that `save` is never called where it isn't allowed, and that a check panics if no point allows saving.
- The choice and shortening of continuations, the choice and order of stretches, `hidden_for()`, a report's `failures()` and all the wording are only tested.

The tests in tests/model compare whole reports and diagnoses with slow models, on small random machines. Others put a glitch in each run, restore and observation of a check in turn. test/readme.sh runs this page's examples.
