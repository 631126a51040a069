# Notes

## Open questions
- SPEC.md doesn't say what "repeated saving" is. It's taken broadly: several saves and restores in a row, several saves before one restore, a save that the run carries on from, and resuming at several points of one run.
- SPEC.md doesn't say where alternative continuations come from. They're made from the inputs that the scripts use, and the user can add more.

## Rules that must always hold
1. When I replay a failure's save point and continuation, I see the difference that was reported, and none before it.
2. If my save loses something that my script would show, I'm told, whichever step it was made at.
3. I'm never told that state was lost just because two saves look different.
4. If two uninterrupted runs disagree, I'm told so, and no save point is blamed.
5. A stretch holds only unsafe points, isn't cut short, and names the inputs that lead into it and out of it.
