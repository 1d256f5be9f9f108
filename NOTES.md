# Notes

## Open questions
- **Should callers sign in?** The spec doesn't ask for it, so a name is taken on trust. Anyone who
  can reach the port can order or cancel in anyone's name. They can also fill the line with made-up
  herds, which shuts out real ones for three days, and then ask for estimates in a burst that keeps
  the server busy for some 20 seconds.
- **Does announcing a herd reserve its water?** The spec promises only an estimate, so it doesn't,
  and nor does a fill. A herd that's announced later and arrives sooner drinks first, which can make
  an earlier estimate hours too hopeful. `WATER` does set every announced herd's water aside, so one
  large herd that never comes makes it offer nothing until that herd is forgotten.
- **Should an estimate be a guarantee?** It isn't, since that would make most of them gloomier. It
  can still be too hopeful in two ways.
  - Weather that the forecast didn't try, or an order at another time, shifts the pump's waits for
    the well. That can hold back up to 300 L until a wait ends, which at a slow well can take a day.
    If a herd that's ahead in line arrives meanwhile, mine waits for that one too.
  - A well that slows down is overrated until it has been measured again. That takes two or three
    days while herds use it, and about two weeks while only the household does.
- **Should the well follow the computer's clock while it runs?** It reads the date only at startup,
  so a clock that jumps can't disturb it. But if the clock is corrected later, every time in a reply
  is off by that much until a restart. And a well that has run ahead, by `--speed` or a wrong date,
  stays ahead.
- **How big is the well?** The spec gives no sizes, so the ones here are ours, and so are the
  animals' needs.

## Rules that must always hold
1. The pump never uncovers its intake, whatever is ordered. Once it has stopped for low water, it
   waits until the well has recovered.
2. The household's reserve is never sent to the trough.
3. If I send a fill again, its liters are still delivered only once, even after a power cut.
4. A fill that I was told is accepted isn't lost, and my herd gets no more than I ordered.
5. No water appears or vanishes between the well and the animals.
6. Estimates come from what the controller has measured, and never count the household's reserve
   or another herd's water as mine.

## Other rules
- Of the herds that are at the well and have water on order, the first announced drinks first. A herd
  is taken to arrive when it said it would.
- A fill needs an announced herd, and a herd's fills can't add up to more than it needs.
- A name has one herd at a time. To change it, leave and announce it again, at the end of the line.
- A herd with nothing on order is forgotten a day after it arrived or last drank.
- Water that a herd leaves in the trough goes toward the next herd's order.
- A refused order uses up its number, and a copy of it gets the same refusal. A message that couldn't
  be read doesn't. Numbers are remembered for good, and if they fill the memory, new orders get `RETRY`.
- Estimates are cautious. They assume that every herd orders all it needs, and that a well which
  hasn't been measured doesn't refill. They look six days ahead.
- For the days that haven't dawned, `WATER` assumes an overcast sky. A finishing time is the latest
  of four outlooks: all clear, all cloudy, all overcast, and clear until my herd arrives and then
  overcast.
- Estimates allow for herds that order late. `WATER` doesn't count on the pump replacing water that
  hasn't been ordered yet. A finishing time is the later of two: if the other herds order now, and if
  they order at the last moment that still lets them drink before mine. It takes my own herd to have
  ordered by the time it arrives.
- The household draws 40 L at 07:00, 13:00 and 19:00, and may use its reserve. `WATER` sets one such
  draw aside.
- The sun is up from 06:00 to 20:00 all year. A day is clear, cloudy or overcast, and the pump needs
  15% of full sun.
- A new station starts with the well at rest and the tank half full.
- After a restart, the well catches up with the real time. If it was ahead, as after `--speed`, it
  resumes from its last save, which is made at each order and every ten simulated minutes.
- The line holds 200 herds, each needing up to 20,000 L and up to 48 hours away. A watered herd keeps
  its place until it leaves or is forgotten.
- A name is up to 32 bytes of letters in any alphabet, with their marks and joiners, digits and
  hyphens.
- An address may send 500 messages at once, and then 10 a second. More get no reply, and nor does a
  datagram that's too long or doesn't begin with a known word.
