# Notes

## Open question
Do a cut's replays count as its script's? They're taken to, from the second difference that doesn't repeat, since the package has then seen the loss vary. The price is that such a diagnosis's report may differ from a check's, by the harder look.

## Rules that must always hold
1. When I replay a failure's save point and continuation, I see the difference that was reported, and none before it. The exception is a failure that's marked as not steady.
2. If my save loses something that my script would show, I'm told, whichever step it was made at, so long as saving is allowed there.
3. I'm never told that state was lost just because two saves look different.
4. If two uninterrupted runs disagree, I'm told so, and no save point is blamed. That includes a lasting change during a check that alters what a reported failure's uninterrupted run shows, what any continuation shows from a script's first or last point, or where a script's uninterrupted run allows saving. A diagnosis then has no causes. It notices those changes until it's over, and one that alters a cause's uninterrupted run.
5. A stretch holds only points that each have a failure of their own, however hard the search looks. It isn't cut short, and names the inputs that lead into it and out of it. If its replays vary, I'm told that its ends may be wrong.
6. Once a failure's replays are seen to vary, that script's other points get a harder look before they're called safe or blamed on another way of saving. Each of its failures and causes, however early it was found, is then steady only if it repeats in all of 16 times `confirmations` replays. A computation with no chance and no outside change never pays for that.
7. When I replay a steady cause's trial, with no script at hand, I see the difference that it gives, and none before it.
8. Every failure of a diagnosis's report is under exactly one cause, and every cause has a failure.
9. No single cut, including one across a fight, leaves a steady cause's trial still failing steadily, with no difference before its save point.
10. My save is never called on a state that doesn't allow saving, and no failure is reported at a point of a script that doesn't.
11. A computation that doesn't say where saving is allowed needs no change for that, gets the same answers as one that allows it everywhere, and is no slower for the question.

## Other rules
- A point's failure follows the script if the script shows the damage. Otherwise it's the first alternative that does, cut down to the inputs that it needs. How long the damage hides is that continuation's length, and a shorter one may exist.
- The continuations that a script would get alone are tried after those that all scripts share.
- A failure's run is also tried with its save one point sooner, and one point later if it follows the script that far. Its continuation is also tried unchanged from the points on either side.
- If a run shows a difference that doesn't repeat, it's made once more, in case that hid a later one. A continuation is only cut down to one whose difference repeats.
- A failure that was found before a harder look is kept, unless a simpler way of saving now covers its stretch, or one of its earlier saves or resumes is at a point that has turned out to be unsafe.
- Replays that each show a NaN at the same place count as steady. Nor is it a change if a continuation shows one at the same place before and after the search.
- Each way of saving has its own stretches, simplest first. One is left out if all of its points are in earlier ones of the same script.
- Stretches are listed by script, then by way of saving, then by position. Scripts are numbered from 0.
- A second session is tried from a script's first safe point, with every continuation. Longer chains of resumes are looked for only along the script, at every safe point, every second one, every fourth and so on.
- If a chain differs after just its first resume, that's a plain save and resume at a point that had passed. It counts as a difference that didn't repeat.
- A later save is tried at every point after a save at the first safe one. Each input between two safe points is also tried with a save on either side, and the first in a script that loses something is followed to the end of its stretch.
- A run counts as uninterrupted until its first save, and has to show there what the others did, and to agree with them on whether saving is allowed. A save that's skipped doesn't count. That goes for a cut's runs and a replay's, too.
- If a duplicate refuses a first save that its script allows, the trial is made from the start instead, and only that run's answer counts.
- A disagreement between uninterrupted runs of any script withdraws the findings for all of them.
- An empty script has one save point. An empty list of scripts is the caller's mistake, and panics.
- A point of a script that doesn't allow saving is neither safe nor unsafe. It ends a stretch, and no earlier save or resume is made there.
- In a check, the rules above about the next point or the one before pass over those that don't allow saving. So all of a fight's inputs are tried together, with a save on either side.
- Each save of a repeated saving asks for itself. If the last of several isn't allowed, nothing is restored.
- If a resumed run doesn't allow saving at a point where its script does, it goes on unsaved, and a difference that it then shows is still a failure of that point.
- A trial isn't saved sooner, by one point or across a fight, if one of its earlier saves or resumes would then come after it.
- For a cut, all that a run shows before its last save is before the save point. That includes the result of the lead-in's last input, and an earlier save or resume at the same point.
- A cut is judged by its own run. So a cause with an earlier save or resume may have a save point that only that run allows, or rarely one that it skips, when no cut can take that away.
- If one cut leads from a failure to several trials of more than 32 inputs, it joins the shortest. First its lead-in's last 1, 2, 4 and so on inputs are tried alone, up to half that trial's inputs in all, and if one of those cuts is kept, it's cut down for itself.
- A cut that shows a difference but can't be kept is tried once more, in case that was a fluke.
- A script's replays also count as varying once two differences in its cuts haven't repeated in every replay, or if a cause that it shares with a script that varies doesn't repeat in the longer count. The diagnosis then gives that script the harder look, and cuts everything again.
- Causes that weren't cut down are ordered among themselves as the others are. Their text also says that their ends may be wrong.
