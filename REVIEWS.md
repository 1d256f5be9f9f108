# Reviews

## 8 January 2027, at ee51384
One bug, in finishing times. I found no lost order, double delivery or panic.

Each case starts with a new station at 21:00 on Monday 31 May 2027, as in src/main.tests.

### Bug: finishing times can leave out a small herd that goes first
Send these, and order nothing more. They're the ticket's case 7, after a herd that's 30 hours away.

    HERD dorj #1 400 sheep in 30h
    BOOK bat #1 200 sheep
    BOOK tuya #1 1 camel
    WHEN bat

- **Right:** bat is `done about Mon 21:36`, since tuya drinks first, until 21:02. The ticket and
  README.md say that finishing times allow for the small herds in line.
- **Seen:** the herds do finish at those times. But bat is told `done about Mon 21:34`, as if tuya
  weren't there. Tuya is told 21:36, by `ASK` too, and even while her camel is drinking.
- **It's usually minutes, but can be a night.** Give dorj `in 35m` and tuya `20 sheep`, and send
  `FILL dorj #2 2000L` as dorj arrives, at 21:35. `WHEN bat` said Mon 21:34. Bat is watered at
  Tue 08:52.

NOTES.md warns that an order at a time which the forecast didn't try can change what's held. The
first case is wrong with no later order at all, so I count it as a bug.

### For the owner to decide
These follow the written rules or a stated limit, but could hurt a herder.

1. **A booking for one goat undoes "a few animals go first".** Send `HERD bat #1 480 sheep`,
   `FILL bat #2 2400L` and `BOOK dorj #1 1 goat in 20h`, and at 21:10 `BOOK tuya #1 2 horses`. She
   watches the unbooked flock drain the tank, and is watered at Tue 08:08. Her wait saves nothing for
   the goat. Behind just `BOOK bat #1 480 sheep`, she waits until Tue 07:55. This is the open question
   in NOTES.md, which speaks only of a large booking.
2. **A herd can be forgotten while it waits its turn.** Send `BOOK bat #1 2000 sheep` and
   `HERD tuya #1 100 sheep`. At Tue 12:00 she's told `done about Thu 13:17 if all is ordered`. At
   Tue 21:00 she's `not in line`, and her fill is refused. No reply warned her to order by then.
3. **Giving way for a minute can cost a night.** Send `HERD dorj #1 400 sheep in 50m`,
   `FILL dorj #2 2000L`, `HERD bat #1 300 sheep` and `FILL bat #2 1500L`. Then `BOOK tuya #1 1 goat`
   moves bat from Mon 21:50 to Tue 09:22, since dorj arrives before bat's last 30 L.
4. **A small herd can keep the turn for a trickle.** Send `BOOK bat #1 400 sheep in 570m`, and at
   Tue 06:35 `BOOK tuya #1 20 sheep`. She gets only what's newly pumped, so bat loses 16 minutes to
   100 L, which take 4 at the ticket's "usual rate".
5. **`WATER` can offer 80 L that are held.** After `BOOK bat #1 300 sheep in 20h`, it offers 92 sheep
   now. They get 380 of their 460 L, and are watered at Tue 06:55.
6. **An accepted fill reserves nothing.** `HERD bat #1 300 sheep in 3h` and `FILL bat #2 1500L` are
   told Tue 00:50. After `BOOK nara #1 400 sheep`, bat is watered at Tue 09:21.
7. **A stranger can do much.** A `LEAVE` from another address takes a herd out of line. One
   `HERD x #1 4000 sheep in 48h` makes `WATER` offer 0 L for three days. With 199 made-up herds, a
   burst of 500 questions left another caller unanswered for 42 seconds.
8. **A well that ran ahead goes back at a restart,** even a clean one. After `--speed 60`, a herd that
   was `all watered` showed `drunk 0L` again.

### What I tried
- **The built server:** empty, binary and oversized datagrams, the edges of each number, and names in
  several scripts. 100 copies of a fill at once, and 100 different fills. Late copies, a kill, a second
  server through a link, 199 herds and 30,000 order numbers.
- **Its data:** files removed, cut short, and replaced while in use. It refused to start, replied
  `RETRY`, or logged what it had dropped, wherever an order was at stake.
- **The real main on a simulated clock:** the cases above, and ten years without power.
- **About 480,000 finishing times** for random lines of up to five herds, against what then happened,
  at 5 to 2,000 L an hour. 25 herds were over an hour late. With no booking, none lacked over 162 L at
  the time that it was told, which is within README.md's 300 L. With bookings, the worst lacked 460 L.

## 8 January 2027, second review, at 14612a0
Two more bugs, both in finishing times, with no booking and no small herd. README.md says that such a
time "counts on at most 300 L too much, whatever the weather and whenever a herd in line orders".
Neither half holds. The first review's bug is still open.

Each case starts with a new station at 21:00 on Monday 31 May 2027, and the default well.

### Bug 1: a late order can leave a herd with nothing at its finishing time
Wait until Wed 14:00, and send these. At Thu 15:00, send `FILL nara #2 5250L`.

    HERD dorj #1 850 sheep in 28h
    FILL dorj #2 4250L
    HERD bat #1 500 sheep in 40h
    FILL bat #2 2500L
    HERD nara #1 1050 sheep in 2h
    WHEN bat

- **Right:** a time by which bat lacks at most 300 L, so no sooner than late on Saturday morning.
  Nara was in line when bat asked, and NOTES.md says that estimates allow for herds that order late.
- **Seen:** bat is told `done about Fri 16:58`. At that minute bat has `drunk 0L` of 2,500 L, and is
  watered at Sat 11:37.
- **It needs no exact timing.** If nara orders on any hour from Wed 18:00 to Thu 15:00, bat is
  watered on Saturday.

### Bug 2: a clear day and then a cloudy one can be 723 L worse than the finishing time allows
Wait until Wed 16:00, send these, and order nothing more. Thursday is clear and Friday is cloudy.

    HERD bat #1 400 sheep in 42h
    FILL bat #2 2000L
    HERD nara #1 1550 sheep in 24h
    FILL nara #2 7750L
    WHEN bat

- **Right:** a time by which bat lacks at most 300 L. README.md warns that a mix of days can be worse
  than the forecasts, but it and NOTES.md both put that at 300 L at most.
- **Seen:** bat is told `done about Fri 17:26`. At that minute bat has `drunk 1277L` of 2,000 L, and
  is watered at Sat 07:38.

### For the owner to decide
These follow the written rules or a stated limit, but could hurt a herder.

1. **A later caller can cost a booking a night, or days.** NOTES.md's three ways for a booking's time
   to be too hopeful don't name a later caller.
   - If it's over 24 hours away. At Wed 14:00, `BOOK bat #1 700 sheep in 30h` is told Thu 21:57. After
     `BOOK nara #1 1500 sheep`, bat is watered at Fri 07:28, or at Sun 14:47 with `--recovery 50`.
   - If a herd ahead hasn't ordered. After `HERD dorj #1 200 sheep in 2h`, `BOOK bat #1 150 sheep in 3h`
     is told Tue 00:59. Send `BOOK nara #1 200 sheep`, and at 23:00 `FILL dorj #2 1000L`. Bat is watered
     at Tue 08:23.
2. **A delayed `LEAVE` cancels the next visit.** Send `BOOK bat #1 100 sheep`, and at 21:30
   `BOOK bat #3 200 sheep in 20h`. If the first visit's `LEAVE bat #2` only arrives now, it cancels the
   confirmed booking, though its number is lower.
3. **Two herders with one name share a herd.** After `BOOK bat #1 100 sheep in 3h`, another Bat's
   `BOOK Bat #2 20 horses` is told `your herd is already in line`. If he leaves so as to announce it
   again, he cancels the first Bat's booking. README.md doesn't say to choose a name of your own.
4. **A herd that's an hour late loses its booking.** After `BOOK bat #1 300 sheep in 3h`, the 1,500 L
   are gone by Tue 00:50, whether or not bat has come. Booking again at 01:00 is told Tue 11:50. No
   message says "I'm delayed" and keeps the place in line.
5. **A restart after the clock is put forward can use up a booking.** Start with a clock that's six
   hours slow, correct it, send `BOOK bat #1 300 sheep in 3h`, and restart. Bat is `all watered` at once.
6. **A finishing time can keep a rider away for nothing.** After `HERD dorj #1 4000 sheep in 48h` and
   `BOOK bat #1 1 goat in 20h`, `ASK 2 horses` says Tue 15:26. If she books, she's watered in three
   minutes. It's the first review's bug from the rider's side, at 18 hours.
7. **A well that slows down is overrated for longer than NOTES.md says,** which is about two weeks
   with only the household, and two or three days with herds. From 400 to 200 L/h, the learned rate was
   279 after two weeks. From 1,000 to 200, with 880 L drunk daily, it was 377 after three days.
8. **One address can stall the server for as long as it likes,** and not just for 40 seconds. The line
   was 198 times `HERD name #1 26 goats`, with `BOOK name #1 1 goat in 48h` in second place. Send
   `ASK 20 sheep in 48h` 500 times, and then at the allowed 10 a second. Another caller's `STATUS` took
   57 seconds at first, and 84 seconds after 140 seconds of this.

### What I tried
- **A search for the worst estimates,** in a throwaway model of the program, over weather, sizes,
  arrivals and the times of orders. Both bugs were then replayed on the real main with a simulated
  clock. They're rare: of about 1.3 million random lines of two or three unbooked herds at the default
  well, 6 lacked over 300 L. Every case that I found had over 7,000 L in line.
- **`WATER`'s offers,** in the same model. The worst was 207 L too much at the default well, and 325 L
  at 14 L an hour.
- **The real main on a simulated clock:** the clock put forward and back by ten days, a full disk
  during a `LEAVE`, and cases 1 to 6.
- **The built server:** case 8, IPv6, 120,000 different addresses, callers that close before the reply,
  and 160 simulated days with 200 bookings, in which the data stayed under 5 MB.
- **The program's own modules:** case 7, odd spellings, and catching up 57 years, which took a second.

I didn't try filling the memory with order numbers.
