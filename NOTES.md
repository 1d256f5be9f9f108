# Notes

## Open questions
- **Should a herder be told which number to beat?** The refusal only says to use a higher one. If he
  mistyped a large number, or a stranger used one in his name, he has to guess. After the largest,
  9223372036854775807, he can't fill or leave at all, and waits until that herd is watered or forgotten.

## Rules that must always hold
1. The pump never uncovers its intake, whatever is ordered. Once it has stopped for low water, it
   waits until the well has recovered.
2. The household's reserve is never sent to the trough.
3. If I send a fill or a booking again, its liters are still delivered only once, even after a power
   cut.
4. A fill or a booking that I was told is accepted isn't lost, and my herd gets no more than I
   ordered.
5. No water appears or vanishes between the well and the animals.
6. Estimates come from what the controller has measured, and never count the household's reserve
   or another herd's water as mine.
7. No herd behind mine in line ever drinks water that's held for me, whatever it orders and whenever
   it comes, even after a power cut.
8. My booking holds nothing from a herd that was in line before me, or from the household.
9. If my herd gives way, it keeps its place in line and all of its order. It loses only the water that
   the small herd drinks and the minutes in which it drinks.
10. A herd that needs more than 100 L never takes my turn from behind me.
11. A `FILL` or `LEAVE` that's numbered below my announcement never changes my herd, even after a
    power cut.
12. `WATER` never offers water that it forecasts will be held from my herd.

## Other rules
- A herd is small if its whole need, as announced, is at most 100 L, whatever it has ordered or drunk.
- Of the herds that are at the well and have water on order, the small ones drink first, even if a
  larger one is booked or has begun. Among small herds, and among larger ones, the first announced
  drinks first. A herd is taken to arrive when it said it would.
- Holds go by place in line. A small herd may not drink what's held for a booking ahead of it, however
  small the booking. In a minute when all the water is held from a small herd, nobody gives way to it.
- A fill needs an announced herd, and a herd's fills can't add up to more than it needs.
- A booking joins the end of the line and orders all its water, in one step. It holds from 24 hours
  before its herd arrives, that minute included, until the herd is watered or leaves.
- What's held from a herd depends on the last holding booking ahead of it in line, and is nothing if
  there's none. It's what's ordered and not yet drunk, for that booking and every herd ahead of that
  booking, up to 4,000 L, and then 120 L more for a day of the household's draws.
- If water is held from the herd whose turn it is, it drinks only what leaves that water and the
  reserve in the tank and trough together. The tank sends only what leaves as much in the tank.
- A herd from which nothing is held may empty the trough, even while the tank is below the reserve.
- A name has one herd at a time. To change it, leave and announce it again, at the end of the line.
- A herd with nothing on order is forgotten a day after it arrived or last drank. If it isn't watered,
  and its finishing time is later than that minute or it has none, every reply that shows its progress
  ends with that minute, as in `, order before Tue 21:00`.
- A reply fits in 160 bytes if its order's number has at most 14 digits. With a longer number, a long
  name and that warning, it can reach 165.
- Water that a herd leaves in the trough goes toward the next herd's order.
- A new `FILL` or `LEAVE` is refused if its number is below that of the `HERD` or `BOOK` which put the
  herd in line, watered or not. That comes before the check of what the herd still needs. `HERD` and
  `BOOK` take any unused number, and so does a herd that was saved before its number was kept.
- A refused order uses up its number, and a copy of it gets the same refusal. A message that couldn't
  be read doesn't. Numbers are remembered for good, and if they fill the memory, new orders get `RETRY`.
- Estimates are cautious. They allow for every herd ordering all it needs, and assume that a well which
  hasn't been measured doesn't refill. They look six days ahead.
- Every forecast allows for the small herds in line going first, and for holds, including those that
  start or end on the way.
- `WATER` sets aside what every herd in line still needs, booked or not. If any booked herd is forecast
  to be not yet watered at the time asked about, it sets aside 120 L more. That's once for the whole
  line, whether or not the hold has begun. An offer is never below 0 L.
- `ASK` changes nothing. It gives the time that `BOOK` would give under a new name, and the first
  minute, from the herd's arrival to 48 hours from now, for which `WATER` would offer its need.
- For the days that haven't dawned, `WATER` assumes an overcast sky. A finishing time is the latest
  of four outlooks: all clear, all cloudy, all overcast, and clear until my herd arrives and then
  overcast.
- Estimates allow for herds that order late. `WATER` doesn't count on the pump replacing water that
  hasn't been ordered yet. Under each outlook, a finishing time is the latest of four: if the other
  herds order the rest of their need now, as they arrive, at the last moment that still lets them drink
  before mine, or never. It takes my own herd to have ordered by the time it arrives. For a herd that's
  already there, as it arrives means now. If there's a booking behind my herd, it also tries the herds
  in between ordering at the last moment and the rest ordering now, since less is held that way.
- For a herd that would give way to mine, that last moment is just in time to drink before I arrive.
  For one that goes before mine, even a small herd behind me, it's when I arrive. Where a hold could
  make the other of those two times worse for me, that's tried too.
- The household draws 40 L at 07:00, 13:00 and 19:00, and may use its reserve. `WATER` sets one such
  draw aside.
- The sun is up from 06:00 to 20:00 all year. A day is clear, cloudy or overcast, and the pump needs
  15% of full sun.
- A new station starts with the well at rest and the tank half full.
- After a restart, the well catches up with the real time. If it was ahead, as after `--speed`, it
  resumes from its last save, which is made at each order and every ten simulated minutes.
- The line holds 200 herds, each needing up to 20,000 L and up to 48 hours away. A watered herd keeps
  its place until it leaves or is forgotten.
- A name is up to 32 bytes of letters in any alphabet, with their marks and joiners, digits and
  hyphens.
- An address may send 500 messages at once, and then 10 a second. More get no reply, and nor does a
  datagram that's too long or doesn't begin with a known word.

### Stated limits
- **Only a booking reserves water.** Without one, a herd that's announced later and arrives sooner
  drinks first, which can make an earlier estimate hours too hopeful. `WATER` does set every
  announced herd's water aside, so one large herd that never comes makes it offer nothing until that
  herd is forgotten.
- **Nothing reserves minutes.** A small herd that's announced later delays a larger one, even a booked
  one. The well can't tell if a flock has been announced as many small herds.
- **Nobody signs in.** Anyone who can reach the port can order or cancel in anyone's name. They can
  also fill the line with made-up herds, which shuts out real ones for three days, and then keep the
  server busy for as long as they go on asking for estimates, even within the rate limit.
- **An estimate is no guarantee, even for a booking.** Each of these can make a herd a night or more
  late, or an offer too large, so it's wise to ask `WHEN` again before setting out.
  - Mixed weather, which the forecast didn't try, shifts the pump's waits for the well and changes
    what the other herds drink first.
  - So can another herd's order, at a time that the forecast didn't try. Where there's a booking in
    line, it can also change what's held.
  - A later caller can drink what isn't held, as before a hold begins, or take a turn if it's small.
  - A well that slows down is overrated until it has been measured again. That takes two or three
    days while herds use it, and about two weeks while only the household does.
- **The date is read only at startup,** so a clock that jumps can't disturb the well. If the clock is
  corrected later, every time in a reply is off by that much until a restart. And a well that has run
  ahead, by `--speed` or a wrong date, stays ahead.
- **The sizes are fixed,** as README.md gives them, and so are the animals' needs.
