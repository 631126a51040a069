# Notes

README.md explains the terms.

## Rules that must always hold
1. When I replay the trial of a steady failure or cause, with no script at hand, I see the difference that was reported, and none before it.
2. If my save loses something that my script would show, I'm told, whichever step it was made at, so long as saving is allowed there.
3. I'm never told that state was lost just because two saves look different.
4. If two uninterrupted runs of any script disagree, I'm told so, no save point of any script is blamed, and a diagnosis has no causes. That includes a lasting change during the check or the diagnosis that alters what a reported failure's or a cause's uninterrupted run shows, what any continuation shows from a script's first or last point, or where a script's uninterrupted run allows saving.
5. A stretch holds only points that each have a failure of their own, however hard the search looks. It isn't cut short, and names the inputs that lead into it and out of it. If its replays vary, I'm told that its ends may be wrong.
6. Once a script's replays are seen to vary, its other points get a harder look before they're called safe or blamed on another way of saving. Each of its failures and causes, however early it was found, is then steady only if it repeats in all of 16 times `confirmations` replays. A computation with no chance and no outside change never pays for that.
7. Every failure of a diagnosis's report is under exactly one cause, and every cause has a failure.
8. No single cut, including one across a fight, leaves a steady cause's trial still failing steadily, with no difference before its save point.
9. My save is never called on a state that doesn't allow saving, and no failure is reported at a point of a script that doesn't.

## Other rules

### Finding failures
- An empty script has one save point. An empty list of scripts is the caller's mistake, and panics.
- A point's failure follows the script if the script shows the damage. Otherwise it has the first continuation that does, shortened to the inputs that it needs for a difference that repeats. How long the damage hides is that continuation's length, and a shorter one may exist.
- The continuations that a script would get alone are tried after those that all scripts share.
- A failure's run is also tried with its save one point sooner, and one point later if it follows the script that far. Its continuation is also tried unchanged from the points on either side.
- A second session is tried from a script's first safe point, with every continuation. Longer chains of resumes are looked for only along the script, at every safe point, every second one, every fourth and so on.
- A later save is tried at every point after a save at the first safe one. Each input between two safe points is also tried with a save on either side.
- Each way of saving has its own stretches, and one is left out if all of its points are in earlier ones of the same script. They're listed by script, then by way of saving, simplest first, and then by position.
- A replay reports an earlier save or restore that failed, though that was before the trial's save point.

### Where saving isn't allowed
- A point of a script that doesn't allow saving is neither safe nor unsafe, and no earlier save or resume is made there. In a check, "the next point" and "the point before" pass over it, so all of a fight's inputs are tried together, with a save on either side.
- A run counts as uninterrupted until it has really made a save. Until then it has to agree with the others, in a check, a cut or a replay.
- If a duplicate refuses a first save that its script allows, the trial is made from the start instead, and only that run's answer counts.
- Each save of a repeated saving asks for itself. If the last of several isn't allowed, nothing is restored.
- If a resumed run doesn't allow saving at a point where its script does, a difference that it then shows is still a failure of that point.

### Differences that don't repeat
- If a run shows a difference that doesn't repeat, or a cut shows one and can't be kept, the run is made once more, in case that hid a later difference.
- If a chain differs after just its first resume, that's a plain save and resume at a point that had passed. It counts as a difference that didn't repeat.
- A cut's replays count as its script's. The script varies once two differences in its cuts haven't repeated in every replay, or if a cause that it shares with a script that varies doesn't repeat in the longer count. The diagnosis then gives it the harder look and cuts everything again, so its report may say more than a check's.
- A harder look uses the same continuations, and stops early once every point is unsafe to save and resume. A failure that was found before it is kept, unless a simpler way of saving now covers its stretch, or one of its earlier saves or resumes is at a point that has turned out to be unsafe.
- An uninterrupted run that shows a NaN disagrees with itself, even in a cut. But replays that each show one at the same place count as steady, and it isn't a change if a continuation shows one at the same place before and after the search.

### Causes
- A trial isn't saved sooner, by one point or across a fight, if one of its earlier saves or resumes would then come after it.
- For a cut, all that a run shows before its last save is before the save point. That includes the result of the lead-in's last input, and an earlier save or resume at the same point.
- A cut is judged by its own run. So a cause with an earlier save or resume may have a save point that only that run allows, or rarely one that it skips, when no cut can take that away.
- A failure joins a trial of more than 32 inputs that its own script came down to, if one cut leaves that trial or the last failure that joined it. Of several, it joins the shortest. First its lead-in's last 1, 2, 4 and so on inputs are tried alone, up to half that trial's inputs in all, and if one of those cuts is kept, it's cut down for itself.
- A steady cause has the trial with the shortest continuation of those that its failures came down to. One that isn't steady has its stretch's quickest failure, and its text says that its ends may be wrong. Those are ordered among themselves as the steady ones are.
