# savecheck

Finds what a game, a simulation or a long job forgets when it saves. It interrupts a run at every step, restores it from its own saved form, and compares what happens next with a run that was left alone. It's a package for Stet programs:

    stet add PATH/TO/savecheck local/savecheck

## An example

Say how to start, step, save, restore and observe, and give it scripts of inputs.

```stet
import local/savecheck { Computation, Problem }

type Move = wait | charge | hit
data Fighter { score: Int = 0, is_charged: Bool = false }
data Game {}

Game is Computation {
  fn start(self) -> Fighter { Fighter {} }

  fn step(self, edit fighter: Fighter, move: Move) {
    match move {
      :wait => {}
      :charge => fighter.is_charged = true
      :hit => fighter = Fighter { score: fighter.score + if fighter.is_charged { 5 } else { 1 } }
    }
  }

  fn save(self, edit fighter: Fighter) -> Text { "{fighter.score}" }  // It forgets the charge.

  fn restore(self, saved: Text) -> Fighter {
    Fighter { score: saved.to_int() else fail Problem("not a score") }
  }

  fn observe(self, fighter: Fighter) -> Int { fighter.score }
}

fn main() {
  report = savecheck.check(Game {}, [[:wait, :charge, :wait, :hit, :wait]])
  Console.print("{report}")
}
```

```text
Saving is unsafe in 1 stretch.

Script 0, points 2 to 3: unsafe to save and resume.
  Opened by charge, and closed by hit.
  The damage stays hidden for 1 to 2 inputs.
  To reproduce: save and resume at point 3, then continue with [hit].
    uninterrupted: 5
    interrupted:   1
```

Point n is the state after a script's first n inputs. These tests fail until the save is mended, and the first prints the report:

```stet
test "saving loses nothing" {
  expect "{savecheck.check(Game {}, [[:charge, :hit]])}" == savecheck.all_clear
}

test "a charge survives a save" {
  trial = savecheck.Trial<Move>.new(lead_in: [:charge], continuation: [:hit])
  expect savecheck.replay(Game {}, trial) is none
}
```

demo/main.stet checks a game that saves JSON, whose script never shows the damage by itself.

## Where it can't be saved

If your game doesn't let the player save during a fight, say so beside its other functions:

```stet
fn allows_saving(self, hero: Hero) -> Bool { not hero.is_fighting }
```

It's optional, and without it saving is allowed everywhere. Like `observe`, it can't fail and mustn't change anything.

- **`save` is never called on a state that doesn't allow it.** A check or a diagnosis skips those points of a script, and the others keep their numbers. So a fight splits a stretch in two. The first then reads "still open when fight forbids saving", and has `forbids_saving_after`. The second reads "Open when flee allows saving", and has `forbids_saving_before`.
- **Runs still pass through those states,** and what they show there is compared. A run that has been saved or resumed may answer as it likes, so observe the answer if a restore has to keep it.
- **Uninterrupted runs have to agree on the answer,** or the verdict is `:nondeterministic`, and `replay` fails. So if saves fill up slots that are outside the state, have `start` empty them.
- **A run goes on without a save that it doesn't allow,** and without that save's restore. That holds for a trial that you `replay`, too.
- **A save that fails where it's allowed** is still a failure.
- **If no point of any script allows saving,** a check or a diagnosis panics, since nothing would be checked.

## What it tries

`check(computation, scripts, continuations = [], options = Options {})` interrupts each point that allows saving in each of these ways:

| `Saving` | What's done |
|-|-|
| `:resume` | Save, restore, and go on. |
| `:save_and_continue` | Save, and go on without restoring. |
| `:resume_repeatedly(n)` | Save and restore n times in a row. |
| `:save_repeatedly(n)` | Save n times, and restore the last. |
| `:resume_after(points)` | Resume a run that was already resumed at earlier points, each of them safe alone. |
| `:resume_after_saves(points)` | Resume a run that carried on from an earlier save, as with an autosave. |

It then continues with the rest of the script, with each of your `continuations`, and with others that it makes up from the inputs in all of those: every short sequence, each input held down, and random mixes. An input that's in none of your scripts or continuations is never tried.

If those have more distinct inputs than `breadth`, as a recorded mouse does, the continuations are made from a sample of them. Each script is then also tried with the continuations that it would get if it were checked alone, which may double the time. **An input may still never be tried** in a continuation, as when its own script has too many. To be sure of one, pass it in `continuations`.

Not every pair of save points is tried, since time would then grow with the cube of a script's length. A second session or a later save follows the script's first safe point, a later save also follows the nearest point before it that allows saving, and longer chains resume at every safe point, every second one, every fourth and so on. So a loss that takes a resume at point 1 and the next at point 4 can pass as safe.

| Option | Default | |
|-|-|-|
| `breadth` | 64 | The most continuations in each group: sequences of one short length, held inputs, and mixes. With 0, none are made up. |
| `depth` | 16 | The length of a held or a random continuation. |
| `seed` | 0 | Decides the random ones. |
| `repeats` | 3 | The n above. |
| `confirmations` | 8 | How often a difference is replayed, beside a new uninterrupted run, before it's blamed on saving. |

## What it reports

| `Report` | Meaning |
|-|-|
| `:safe` | No run that was tried showed a difference. |
| `:unsafe(stretches)` | Each has its `script`, `saving`, `first` and `last` points, `opened_by`, `closed_by`, `forbids_saving_before`, `forbids_saving_after`, `hidden_for()`, and one of its `failures` for each point. |
| `:nondeterministic(disagreement)` | Two uninterrupted runs disagreed, so no save point is blamed. If it was on whether saving is allowed, `first_allowed_saving` has the first run's answer. |
| `:inconclusive(trial, difference)` | An interrupted run differed once and never again, and nothing else was found. |

A failure's `trial` has its `save_point` and `continuation()`, and `replay(computation, failure.trial)` gives its `difference` again. If the save or the restore is itself random, replays vary, `is_steady` is false, and the report says that the stretch's ends may be wrong.

`replay` compares from the trial's save point on. So a hand-written trial passes if the damage from an earlier save or resume has healed by then, though one that failed is reported.

### When replays vary
Once a failure's replays vary, or two differences in one script don't repeat at all, finding nothing at a point may just be luck. So **that script is searched 16 more times,** with the same continuations and keeping the failures found so far. A difference then has up to 16 times `confirmations` replays in which to repeat. Expect that script to take 15 to 30 times as long. It stops early once every point is found unsafe to save and resume.

Each of that script's failures and causes, however early it was found, is then steady only if it repeats in all of 16 times `confirmations` replays. **Chance can still pass for steady.** A loss that shows five times in six gets through 8 replays about one time in four, and if no other replay of its script varies, there's no warning. One that shows 999 times in 1,000 usually gets through 128. Raise `confirmations` for those.

The effort is fixed, so a loss that's rare enough still comes in scraps, with the wrong inputs or way of saving named, or isn't seen at all. Take the cave in tests/seeds.tests, with the default options. A lost seed that shows in one fight of 100 gave the right stretch in 1,000 checks of 1,000. At one fight of 300 it did in four checks of five, and at one of 1,000 hardly ever. Raise `depth` for those.

## From a report to its causes

A recording of real play can turn one mistake into dozens of stretches, and three mistakes into one. `diagnose` takes what `check` takes, and gives the check's `report` with a list of `causes`:

```stet
diagnosis = savecheck.diagnose(Game {}, [[:wait, :charge, :wait, :hit, :wait, :charge], [:charge]])
Console.print("{diagnosis}")
```

```text
Saving is unsafe at 4 points, from 1 cause.

Cause 1, at 4 points: unsafe to save and resume after [charge].
  Seen at: script 0, points 2 to 3; script 0, point 6; script 1, point 1.
  To reproduce: start with [charge], save and resume at point 1, then continue with [hit].
    uninterrupted: 5
    interrupted:   1
```

Each failure's trial is cut down, by removing inputs, saving one point sooner, saving at the nearest earlier point where an uninterrupted run allows it, dropping an earlier save or resume, or using a plain save and resume. A cut is kept if it still fails in every replay and shows no difference before its save point, and cutting stops when no single one can be kept. Failures that come down to the same lead-in and way of saving are one cause.

| A `Cause` has | |
|-|-|
| `trial`, `difference` | The cut-down trial with the shortest continuation, which needs no script, and what it shows. |
| `failures` | The report's failures that came down to it. |
| `places`, `point_count()` | Where those are. Each place has a `script`, and its `first` and `last` points. |
| `is_steady` | If false, the cause is a whole stretch whose replays vary. It isn't cut down, and has that stretch's quickest failure. |

Causes with more points come first, and those that aren't steady come last. If the report isn't unsafe there are none, and the text is the report's. If uninterrupted runs disagree before the diagnosis is over, its report is `:nondeterministic`. If a script's replays are first seen to vary in its cuts, it gets the harder look then, so the report may say more than a check's would have.

**Grouping is a guess.** One mistake may give two causes, if two lead-ins each bring it out and neither can be cut. A forgotten clock, for one, may have a cause after `[walk]` and another after `[attack]`. A cut may also turn one mistake's failure into another's, so the counts are rough, and now and then a mistake gets no cause of its own. Mend what's named, and diagnose again.

**A diagnosis costs a check, and then the cutting.** A cut takes 3 runs at most if it shows nothing, and about 20 if it's kept. They're all made from the start, with or without `duplicate`. If failures come down to a few inputs, expect up to twice a check's time: with a tiny step, 10,000 inputs with 6,000 failures take 8 s, and 25,000 take 45 s and 22 MB. What each cut-down trial shows is kept until the end.

A failure that needs n inputs takes some n cuts, each of n steps or more. So once one has come down to more than 32 inputs, a later failure of that script joins it if a single cut leaves that trial, or the last failure that joined it. The exception is one that still fails with just its last few inputs, which is taken to have a mistake of its own. So 4,000 inputs whose 2,002 failures each need 1,000 take under 2 s, nearly all of it for the check.

**What's still slow** is many failures that each need hundreds of inputs, and aren't one cut from an earlier one. That's so if they're in separate scripts, or if only a long made-up continuation shows them. With `depth` 1,000, a forgotten clock whose day takes 1,000 inputs takes 6 s to diagnose on a script of 500, where its check takes 0.7 s. The check itself is slow if the damage hides for very long: a day of 10,000 inputs takes 30 s. And in a script whose replays vary, a kept cut takes 16 times the runs.

Cuts make up lead-ins that no script has, so `step` has to refuse what makes no sense there too. As in a check, a panic ends the diagnosis, and a NaN is a disagreement.

## Writing a computation

- **Only observations are compared,** by `==`, and never saves. Observe all that a user could notice, and leave out what saving is meant to change, such as a count of saves. Observe a float's `bits()` if it can be NaN. Observing mustn't change anything, since some runs are observed more often than others.
- **`step`, `save` and `restore` may fail** with a `Problem`. A failed step is a refused input: the run goes on, and both runs have to refuse it with the same message. So refuse an input that makes no sense where it comes, since made-up continuations give inputs in any order. A failed save or restore makes its point unsafe.
- **A panic ends the check,** and names no save point. To have it reported, run the step in `tasks.isolated` and fail with a `Problem`, as tests/resources.tests does.
- **State may be behind a port,** if `start` resets it. Runs never overlap. Have `restore` discard whatever a real restart would.
- **Time grows with the square of a script's length,** so prefer several short scripts. If the state is one plain value, add `fn duplicate(self, fighter: Fighter) -> Fighter? { fighter }`, and alternatives won't replay the script from its start. With that and a tiny step, 1,000 inputs take 0.1 s, 10,000 take 4 s, and 50,000 take two minutes and 30 MB.
- **Some observations are kept until a check ends,** to notice an outside change: those of each continuation from the start and from each script's end, and those of each failure after it leaves its script. One that stays the same is kept once. With the default options and three kinds of input, that's up to 1,300 for each script, or 50 KB if each is a number. It's up to three times that if there are more distinct inputs than `breadth`. It grows with `depth` and `breadth`, and with how long damage hides off the script: 1,500 failures that each took 1,500 inputs, with a new observation at every one, took 290 MB.

## What's proved, and what's tested

### Proved
These hold whenever the call returns, if the computation's functions have no effects and its `duplicate` returns its state. The example at the top has no `duplicate`, so for one like that they're only tested.

Of `check` and `replay`:
- **Each failure is real.** From its save point on, its two runs agree until the end of its continuation, and then differ just as it says. So saves that only look different are never reported.
- **Each failure replays.** `replay` gives the first difference from a trial's save point on, or none if there isn't one. For a reported failure, that's the reported difference, and `is_steady` is true.
- **No loss is missed that comes from saving at one point, and that the script shows.** If a point allows saving, and one of the table's first four ways of saving there changes what the rest of the script shows, that point is in one of the script's stretches. A loss that takes saves at two points can be missed.
- **No failure is at a point that doesn't allow saving.** `replay` finds no difference in a trial whose only save point doesn't allow it.
- **A stretch has the failures of its own points,** one each, and names the inputs just before and just after it. Its values say rightly whether the point on either side forbids saving. If that allows it, the script shows no damage from that way of saving there.

It's only tested that a diagnosis's report is the check's, and so keeps those promises. Of its causes, this is proved:
- **Each cause is real, and replays,** in the same sense as a failure. But if it has an earlier save or resume, its save point may be one where an uninterrupted run can't save.
- **The causes have as many failures between them as the report has,** and there are none unless the report is unsafe. Which failure is under which cause is only tested.

**For such a computation, no verdict is `:nondeterministic` and `replay` doesn't fail,** unless an observation isn't equal to itself, as a NaN isn't. That's the one exception to the promises above. What happens with a NaN is proved for just one sample computation of floats.

The claims are in savecheck.stet and proved.stet, and src/meaning.stet defines what a run shows.

The types rule out comparing two saves for any computation, since a saved form needn't have `==`.

### Checked on every call
Each save is made only once that very state has allowed it. Just before its first save, a run has to show what the uninterrupted ones did, and to allow saving if they did. A replay that never makes one has to show the same to its end. A difference is replayed from the start, beside new uninterrupted runs, before it's blamed on saving. Before the search, every continuation is run uninterrupted from each script's first and last points. When it's over, those runs are made again and have to show the same, and so do every script and each reported failure's uninterrupted run. Each script also has to allow saving at the same points as before.

A cut is confirmed in the same way, and its runs are compared from their first save on. When the cutting is over, each cut-down trial's uninterrupted run is made again, and then all that the check made again. No cause can be made without a failure.

### Only tested
- Computations that have no `duplicate`, or that use ports or chance. That includes all handling of runs that disagree, noticing a lasting change, `:inconclusive`, unsteady failures and the harder look that follows them. Tests put a glitch in each run, restore and early observation of a check in turn, and in every short cycle of runs. Others make a lasting change to a single observation, anywhere in the runs that are made again. Whether an uninterrupted run allows saving is changed in both of those ways. A loss that shows by chance is compared with one that always shows, for each way of saving. Whatever stays steady in a script that varies is replayed, among losses that skip one run in so many.
- That `save` is never called where it isn't allowed, by saves that panic there, and the panic when no point allows saving.
- That a complete save gets `:safe`. It's only proved to get no stretch.
- Finding the damage that only another continuation shows, or that takes several sessions or an earlier save, and so where such a stretch ends. So is giving a script the continuations that it would get alone.
- That a failure's or a cause's earlier saves and resumes show no difference before its save point.
- That no single cut leaves a cause's trial failing, and that each failure is under exactly one cause. So are the grouping, the choice of a cause's trial, its places, the order of causes and the time that cutting takes.
- Cutting a continuation down, which stretches are left out as repeats, their order, a stretch's `hidden_for()`, a report's `failures()`, and the wording.

The slow model in tests/model.tests knows every stretch of a small random machine. Whole reports are compared with it, with and without `duplicate`, over several scripts, with saves and restores that fail, and with states that don't allow saving. It also tries every single cut of each cause. It isn't proved that a check or a diagnosis ends, or that it never panics.

A check is a search, so `:safe` doesn't prove that a save is complete, and a stretch may end early if no continuation that was tried shows its damage. Nondeterminism that's rare enough can go unseen or be taken for an unsteady failure. A lasting change is only sure to be seen if it alters one of the runs that are made again, and comes between the two times that it's made. So it can go unseen if it only shows off the script from a point in the middle, unless a reported failure showed it earlier. So can one that comes during the runs before or after the search. That goes for a change to where saving is allowed, too. Likewise, a change to a cause's run is only sure to be seen if it comes after that trial was cut down, and before its run is made again.
