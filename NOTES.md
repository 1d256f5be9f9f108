# Notes

## Open questions
- **Should callers sign in?** The spec doesn't ask for it, so a name is taken on trust. Anyone who
  can reach the port can order or cancel in anyone's name.
- **Does announcing a herd reserve its water?** The spec promises only an estimate, so it doesn't,
  and a herd that never comes costs nobody a drink. But a herd that's announced later and arrives
  sooner can make an earlier estimate too hopeful.
- **How big is the well?** The spec gives no sizes, so the ones here are ours, and so are the
  animals' needs.

## Rules that must always hold
1. The pump never uncovers its intake, whatever is ordered. Once it has stopped for low water, it
   waits until the well has recovered.
2. The household's reserve is never sent to the trough.
3. If I send a fill again, its liters are still delivered only once, even after a power cut.
4. A fill that I was told is accepted isn't lost, and my herd gets no more than I ordered.
5. No water appears or vanishes between the well and the animals.
6. Estimates come from what the controller has measured, and never count the household's reserve
   or another herd's water as mine.
