# Reviews

## 8 January 2027, at ee51384
One bug, in finishing times. I found no lost order, double delivery or panic.

Each case starts with a new station at 21:00 on Monday 31 May 2027, as in src/main.tests.

### Bug: finishing times can leave out a small herd that goes first
Send these, and order nothing more. They're the ticket's case 7, after a herd that's 30 hours away.

    HERD dorj #1 400 sheep in 30h
    BOOK bat #1 200 sheep
    BOOK tuya #1 1 camel
    WHEN bat

- **Right:** bat is `done about Mon 21:36`, since tuya drinks first, until 21:02. The ticket and
  README.md say that finishing times allow for the small herds in line.
- **Seen:** the herds do finish at those times. But bat is told `done about Mon 21:34`, as if tuya
  weren't there. Tuya is told 21:36, by `ASK` too, and even while her camel is drinking.
- **It's usually minutes, but can be a night.** Give dorj `in 35m` and tuya `20 sheep`, and send
  `FILL dorj #2 2000L` as dorj arrives, at 21:35. `WHEN bat` said Mon 21:34. Bat is watered at
  Tue 08:52.

NOTES.md warns that an order at a time which the forecast didn't try can change what's held. The
first case is wrong with no later order at all, so I count it as a bug.

### For the owner to decide
These follow the written rules or a stated limit, but could hurt a herder.

1. **A booking for one goat undoes "a few animals go first".** Send `HERD bat #1 480 sheep`,
   `FILL bat #2 2400L` and `BOOK dorj #1 1 goat in 20h`, and at 21:10 `BOOK tuya #1 2 horses`. She
   watches the unbooked flock drain the tank, and is watered at Tue 08:08. Her wait saves nothing for
   the goat. Behind just `BOOK bat #1 480 sheep`, she waits until Tue 07:55. This is the open question
   in NOTES.md, which speaks only of a large booking.
2. **A herd can be forgotten while it waits its turn.** Send `BOOK bat #1 2000 sheep` and
   `HERD tuya #1 100 sheep`. At Tue 12:00 she's told `done about Thu 13:17 if all is ordered`. At
   Tue 21:00 she's `not in line`, and her fill is refused. No reply warned her to order by then.
3. **Giving way for a minute can cost a night.** Send `HERD dorj #1 400 sheep in 50m`,
   `FILL dorj #2 2000L`, `HERD bat #1 300 sheep` and `FILL bat #2 1500L`. Then `BOOK tuya #1 1 goat`
   moves bat from Mon 21:50 to Tue 09:22, since dorj arrives before bat's last 30 L.
4. **A small herd can keep the turn for a trickle.** Send `BOOK bat #1 400 sheep in 570m`, and at
   Tue 06:35 `BOOK tuya #1 20 sheep`. She gets only what's newly pumped, so bat loses 16 minutes to
   100 L, which take 4 at the ticket's "usual rate".
5. **`WATER` can offer 80 L that are held.** After `BOOK bat #1 300 sheep in 20h`, it offers 92 sheep
   now. They get 380 of their 460 L, and are watered at Tue 06:55.
6. **An accepted fill reserves nothing.** `HERD bat #1 300 sheep in 3h` and `FILL bat #2 1500L` are
   told Tue 00:50. After `BOOK nara #1 400 sheep`, bat is watered at Tue 09:21.
7. **A stranger can do much.** A `LEAVE` from another address takes a herd out of line. One
   `HERD x #1 4000 sheep in 48h` makes `WATER` offer 0 L for three days. With 199 made-up herds, a
   burst of 500 questions left another caller unanswered for 42 seconds.
8. **A well that ran ahead goes back at a restart,** even a clean one. After `--speed 60`, a herd that
   was `all watered` showed `drunk 0L` again.

### What I tried
- **The built server:** empty, binary and oversized datagrams, the edges of each number, and names in
  several scripts. 100 copies of a fill at once, and 100 different fills. Late copies, a kill, a second
  server through a link, 199 herds and 30,000 order numbers.
- **Its data:** files removed, cut short, and replaced while in use. It refused to start, replied
  `RETRY`, or logged what it had dropped, wherever an order was at stake.
- **The real main on a simulated clock:** the cases above, and ten years without power.
- **About 480,000 finishing times** for random lines of up to five herds, against what then happened,
  at 5 to 2,000 L an hour. 25 herds were over an hour late. With no booking, none lacked over 162 L at
  the time that it was told, which is within README.md's 300 L. With bookings, the worst lacked 460 L.
