# Notes

## Open questions
- SPEC.md doesn't say what "repeated saving" is. It's taken broadly: several saves and restores in a row, several saves before one restore, a save that the run carries on from, and resuming at several points of one run.
- SPEC.md doesn't say where alternative continuations come from. They're made from the inputs that the scripts use, and the user can add more.

## Rules that must always hold
1. When I replay a failure's save point and continuation, I see the difference that was reported, and none before it.
2. If my save loses something that my script would show, I'm told, whichever step it was made at.
3. I'm never told that state was lost just because two saves look different.
4. If two uninterrupted runs disagree, I'm told so, and no save point is blamed.
5. A stretch holds only unsafe points, isn't cut short, and names the inputs that lead into it and out of it.

## Other rules
- A point's failure follows the script if the script shows the damage. Otherwise it's the first alternative that does, cut down to the inputs that it needs. How long the damage hides is that continuation's length, and a shorter one may exist.
- A failure's run is also tried with its save one point sooner, and one point later if it follows the script that far. Its continuation is also tried unchanged from the points on either side.
- If a point's scripted run shows a difference that doesn't repeat, it's made once more, in case that hid a later one.
- Each way of saving has its own stretches, simplest first. One is left out if all of its points are in earlier ones of the same script.
- Stretches are listed by script, then by way of saving, then by position. Scripts are numbered from 0.
- A second session is tried from a script's first safe point, with every continuation. Longer chains of resumes are looked for only along the script, at every safe point, every second one, every fourth and so on.
- A replay compares its two runs from the save point on. In a trial that's written by hand, a difference that an earlier resume causes before then isn't looked at, though a failed save or restore there is reported.
- A disagreement between uninterrupted runs of any script withdraws the findings for all of them.
- An empty script has one save point. An empty list of scripts is the caller's mistake, and panics.
