# Notes

## Rules that must always hold
1. The pump never uncovers its intake, whatever is ordered. Once it has stopped for low water, it
   waits until the well has recovered.
2. The household's reserve is never sent to the trough.
3. A fill or a booking that I was told is accepted isn't lost, and my herd gets no more than I ordered.
   If I send it again, its liters are still delivered only once, even after a power cut.
4. No water appears or vanishes between the well and the animals.
5. Estimates come from what the controller has measured, and never count the household's reserve or
   another herd's water as mine. Nor does `WATER` offer what it forecasts will be held from my herd.
6. No herd behind mine in line ever drinks water that's held for me, whatever it orders and whenever
   it comes, even after a power cut. My booking holds nothing from a herd that was in line before me,
   or from the household.
7. A herd that needs more than 100 L never takes my turn from behind me. If my herd gives way to a
   small one, it keeps its place in line and all of its order. It loses only the water that the small
   herd drinks and the minutes in which it drinks.
8. A `FILL` or `LEAVE` that's numbered below my announcement never changes my herd, even after a
   power cut.

## Other rules

### The line
- The line holds 200 herds, each needing up to 20,000 L and up to 48 hours away. A watered herd keeps
  its place until it leaves or is forgotten.
- To change a herd, leave and announce it again, at the end of the line.
- Water that a herd leaves in the trough goes toward the next herd's order.

### Holds
- A hold begins in the very minute that's 24 hours before its herd arrives.
- Holds don't add up. What's held from a herd is the hold of the last holding booking ahead of it in
  line, however small that booking is.
- If water is held from the herd whose turn it is, the tank sends only what leaves that water and the
  reserve in the tank. A herd from which nothing is held may empty the trough, even while the tank is
  below the reserve.

### Messages and numbers
- A name is up to 32 bytes of letters in any alphabet, with their marks and joiners, digits and
  hyphens.
- `HERD` and `BOOK` take any unused number. A watered herd still refuses a `FILL` or `LEAVE` with a
  lower one, and that comes before the check of what a herd still needs.
- A message is a copy if it has the same name, number and meaning. For a herd, that's the same verb,
  need and journey, whatever the animals.
- A refused order uses up its number, and a copy of it gets the same refusal. A message that couldn't
  be read doesn't. If the remembered numbers fill the memory, new orders get `RETRY`.
- A reply fits in 160 bytes if its order's number has at most 14 digits. With a longer number, a long
  name and the warning to order, it can reach 165. A watered herd isn't warned.
- An address may send 500 messages at once, and then 10 a second. More get no reply, and nor does a
  datagram that's too long or doesn't begin with a known word.

### Estimates
- Every forecast allows for small herds going first, and for holds, including those that start or end
  on the way.
- A finishing time takes my own herd to have ordered by the time it arrives. It tries four outlooks for
  the days that haven't dawned: all clear, all cloudy, all overcast, and clear until my herd arrives
  and then overcast. Under each, it tries these times for the other herds to order the rest of their
  need, and it gives the latest result.
  - **Now.**
  - **On arrival,** which is now for a herd that's already there.
  - **Not at all.**
  - **At the last moment** that still lets them drink before mine. A herd that would give way to mine
    is *early*, and orders just in time to drink before I arrive. One that goes before mine, even a
    small herd behind me, orders when I arrive. Where a hold could make the other of those two times
    worse for me, that's tried too.
  - **So that the least is held.** The early herds that are ahead of the last booking order just in
    time, and those behind it order now.
- `WATER` sets aside one of the household's draws. It sets aside a hold's 120 L once for the whole line,
  if any booked herd is forecast to be not yet watered at the time asked about. An offer is never below
  0 L.
- `ASK` changes nothing. It looks for enough to spare from the herd's arrival to 48 hours from now.

### The simulation
- The household draws 40 L at 07:00, 13:00 and 19:00.
- The sun is up from 06:00 to 20:00 all year. A day is clear, cloudy or overcast, and the pump needs
  15% of full sun.
- A new station starts with the well at rest and the tank half full.
- After a restart, the well catches up with the real time. If it had run ahead, by `--speed` or a wrong
  date, it stays ahead and resumes from its last save, which is made at each order and every ten
  simulated minutes.

### Stated limits
- **A refusal doesn't say which number to beat.** A herder must beat the number of his announcement,
  even if he mistyped it or a stranger used it in his name. After the largest, 9223372036854775807, he
  can't fill or leave, and waits until his herd is watered or forgotten.
- **A well that slows down is overrated until it's relearned,** so estimates are too hopeful meanwhile.
  From 400 to 200 L/h, with only the household, it reads 279 after two weeks and 203 after eight. From
  1,000 to 200, with 880 L drunk daily, it reads 375 after three days and 218 after a week.
- **Every announcement is believed.** One large herd that never comes makes `WATER` offer nothing until
  that herd is forgotten. The well can't tell if a flock has been announced as many small herds.
- **Anyone who can reach the port can order or cancel in anyone's name.** They can also fill the line
  with made-up herds, which shuts out real ones for three days, and then keep the server busy for as
  long as they go on asking for estimates, even within the rate limit.
- **The date is read only at startup,** so a clock that jumps can't disturb the well. If the clock is
  corrected later, every time in a reply is off by that much until a restart.
- **No setting changes the well's sizes or the animals' needs.**
