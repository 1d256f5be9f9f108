# Solar Well For Herds

A herding family may travel hours to a well, so it helps to ask ahead. This UDP server plays the
controller of a solar pump on a slow well. It simulates the sun, the well, a tank and a trough, learns
how fast the well recovers, and tells herders how many animals it can water and when they'll be done.

## Running it
Build the server and start it. It runs until you press Ctrl-C.

    stet build
    tmp/main --listen 127.0.0.1:7300

In a second terminal, in bash, ask ahead for a herd that's an hour away. Then book, since only a
booking reserves water. The last line repeats the booking, as a herder would if he got no reply.

    ask() { (exec 3<> /dev/udp/127.0.0.1/7300; echo "$1" >&3; timeout 2 head -n 1 <&3); }
    ask 'WATER in 1h'
    ask 'ASK 120 sheep 8 horses in 1h'
    ask 'BOOK bat #1 120 sheep 8 horses in 1h'
    ask 'BOOK bat #1 120 sheep 8 horses in 1h'

A new station gives these replies at five on a Tuesday morning in Ulaanbaatar:

    OK Tue 06:00 1960L to spare: 392 sheep or 490 goats or 65 cattle or 56 horses or 32 camels
    OK need 880L, done about Tue 06:30 if booked now, enough to spare at Tue 06:00
    OK bat #1 booked, need 880L, ordered 880L, drunk 0L, done about Tue 06:30
    SEEN bat #1 booked, need 880L, ordered 880L, drunk 0L, done about Tue 06:30

Your weekdays and times will differ, since the well goes by the real clock. The liters to spare and the
numbers of animals vary too, since the pump fills the tank while the sun is up. The rest is the same at
any hour. The well remembers `bat #1`, so to run the example again, use another name.

### Options
`--speed 60` makes a minute pass each second, where the default is real time. `--recovery 200` sets the
well's true recovery in liters an hour, which the controller has to find out for itself. The state is
saved in the folder that `--data` names, which is `data` by default. Nobody signs in, so listen only
where you trust the callers.

### The notices at the first start
The server says that it has created an empty store, and prints two notices about environment
variables. Neither is an error, and the example needs neither variable.

- **`DATA_THERE`.** The server found no saved data, which is right the first time. From then on, set
  `DATA_THERE=1`. If the folder is ever missing, the server will then refuse to start, where it would
  otherwise begin again with no bookings.
- **`BACKUP_SENT`.** The server knows of no backup on another machine, and says so at every start. Set
  `BACKUP_SENT=none` if the data needs no backup. Otherwise, `stet deploy backup` writes the tool
  out/backup, and `BACKUP_SENT` should name the folder where `out/backup send` leaves its receipt.

## Messages
Each message is one datagram of at most 160 bytes, in upper or lower case. Times are Ulaanbaatar's.

| Message | What it does |
|-|-|
| `WATER [in 3h]` | Says how many more animals could drink then, without waiting for the pump |
| `ASK 120 sheep 8 horses [in 3h]` | Says when that herd would be done if it were booked now, and when there's first enough to spare for it |
| `BOOK name #n 120 sheep 8 horses [in 3h]` | Puts a herd in line, orders all its water, and holds it |
| `HERD name #n 120 sheep 8 horses [in 90m]` | Puts a herd in line |
| `FILL name #n 500L` | Orders some or all of the herd's water, for when it's at the well |
| `LEAVE name #n` | Takes the herd out of line, and cancels its booking and what it hasn't drunk |
| `WHEN name` | Says how far the herd has got, and when it will be done |
| `STATUS` | Shows the sun, the pump, the water levels, the learned recovery and what would be held from a newcomer |

**Choose a name that nobody else uses.** A name has one herd at a time, and `Bat` is the same name as
`bat`. Two herders who share a name share a herd, and either can cancel the other's booking.

**Your herd is taken to arrive when you said, even if you're late.** The well counts its water as drunk
from then on, so a booking can be used up before you get there.

Give each new order a number `#n` that you have never used under that name. If you get no reply, or
`RETRY`, send the very same message again. `OK` means that it's accepted, `SEEN` that it was accepted
before and nothing more was done, and `NO` that it's refused.

**Count upward,** since the numbers are all that the well can go by to tell one visit from the next. A
`FILL` or `LEAVE` with a lower number than your `HERD` or `BOOK` is taken for a delayed message from an
earlier visit, and is refused.

A herd with nothing on order is forgotten a day after it arrived or last drank. If its finishing time is
later than that, or it has none, its replies end with a warning such as `order before Tue 21:00`. A
`FILL` before that minute, however small, keeps its place until a day after that water is drunk.

## An estimate is no guarantee
A finishing time looks up to six days ahead. **Each of these can make your herd a night or more late,
even if it's booked,** or leave less water than `WATER` offered. So it's wise to ask `WHEN` again before
you set out.

- Mixed weather shifts the pump's waits for the well, and changes what the other herds drink first.
- So can another herd's order, at a time that the forecast didn't try. It can also change what's held.
- A later caller can drink what isn't held, as before a hold begins, or take a turn if its herd is small.
- A well that has slowed down is overrated for days or weeks, until it's relearned.

## A few animals go first
If your whole herd needs at most 100 L, as two horses or twenty sheep do, it's small. While it's at
the well with water on order, it drinks before any larger herd, even one that's booked or has begun.
There's nothing extra to send. What counts is the need that you announced, so a flock can't become
small by ordering a little at a time. Among small herds, the first announced drinks first.

If your herd gives way, it keeps its place in line and all of its order, and carries on once the small
herd has drunk what it ordered. Finishing times and `ASK` allow for the small herds that are in line,
so ask `WHEN` again if a rider turns up.

**A small herd can't drink what's held for a booking ahead of it,** or the household's reserve. If
that's all the water there is, it waits, and the herds ahead of it carry on.

## Bookings
Only a booking reserves water. Without one, a herd that's announced later and arrives sooner drinks
first, even if your fill was accepted.

From 24 hours before your booked herd arrives, until it's watered or leaves, the herds behind it in line
must leave what's on order for it and for the herds ahead of it. That counts up to 4,000 L, so that the
pump has room to work, and 120 L more are held for the household.

**A herd ahead of you in line can still drink before your booking,** even if it orders after you
booked, and a small herd behind you can take your turn for water that isn't held. So the time that
you're told is an estimate and no guarantee. `WATER` doesn't offer what's held. Until every booked herd
is watered, it sets those 120 L aside too, even before a hold begins.

## The well
The water rests 300 cm deep, at 10 L a centimeter, and the intake is at 50 cm. The pump stops at
60 cm and waits for 90 cm. It lifts 20 L a minute in full sun, into a 5,000 L tank whose last 500 L
are the household's reserve. The trough holds 400 L, and a herd drinks 30 L a minute from it. A sheep
needs 5 L, a goat 4, a cow 30, a horse 35 and a camel 60.

The controller works out the recovery from a level gauge and the pump's meter (src/learning.stet).
For an estimate, it runs a copy of the station ahead at that rate (src/forecast.stet). That gives
the offers (src/offers.stet) and the finishing times (src/finishing.stet, src/ordering.stet).

## What's proved
`stet prove` proves that these hold for every input.

- **The intake** is always under at least 10 cm of water. Once the pump has stopped for low water,
  it takes no more until the level is back at 90 cm (src/waterworks.stet, src/station.stet).
- **The reserve.** In a minute when the herds are sent water, the whole reserve is left in the tank.
  Only the household's draws can eat into it (src/station.stet). That it draws just three times a day
  is only tested.
- **Only once.** An order whose name and number have been seen before changes nothing at the well,
  and nor does a refused one. A copy counts as `SEEN` if that same order was accepted, and not
  otherwise. No number is ever forgotten, and no order gets past this check (src/state.stet,
  src/main.stet).
- **One visit at a time.** A herd keeps the number of the `HERD` or `BOOK` that put it in line, and a
  `FILL` or `LEAVE` with a lower one changes nothing at the well. Any other new `LEAVE` for a herd in
  line is accepted (src/state.stet). A herd from an earlier build's data counts as number 0.
- **Exactly what you order.** A new fill is accepted unless it's more than its herd has left to
  order, its number is below the herd's, or the herd isn't in line. It adds exactly its liters to that
  herd's order. A new booking is accepted unless the line is full, or that name's herd is in line and
  not yet watered. It joins the end of the line with exactly its liters on order (src/state.stet).
- **No fill or booking is lost.** However much time passes, what the herds are owed falls only by
  what they drink from the trough. No order takes it away, except a `LEAVE` in the herd's own name. A
  herd never drinks more than was ordered for it (src/station.stet, src/state.stet, src/herds.stet).
- **In turn.** One herd drinks at a time. Of those at the well with water on order, it's the first
  small one, or the first in line if no small one can drink. A herd can drink unless nothing is left
  but the reserve and what's held from it. A herd that needs over 100 L never drinks while one ahead
  of it is at the well with water on order (src/herds/turns.stet, src/herds/trough.stet).
- **Giving way.** A herd that gives way keeps its place in line and all of its order. If it could
  drink, it waits only in a minute when another herd drinks something, however little
  (src/herds/trough.stet).
- **A booking holds.** While your booking holds, a herd behind it, even a small one, drinks only if
  that leaves the reserve and all that's held for you in the tank and trough together. No order in
  another name changes your booking (src/herds/trough.stet, src/station.stet, src/state.stet).
- **It holds nothing from those ahead.** Your booking holds no water from a herd that's ahead of it
  in line. The household gets its whole draw if the tank has it (src/herds/holds.stet, src/station.stet).
- **No water appears or vanishes** between the well and the animals (src/station.stet).
- **Estimates use the measured recovery.** It's learned from the gauge and the pump's meter alone.
  Every forecast has the well refill at that rate, or not at all if it isn't known yet
  (src/learning.stet, src/station.stet, src/forecast.stet).
- **Estimates don't know tomorrow's weather.** `WATER` takes a day that hasn't dawned to be overcast.
  A finishing time is no sooner than the forecasts in which the days to come are all clear, all cloudy
  and all overcast (src/offers.stet, src/finishing.stet). That each of those forecasts finds the right
  minute is only tested, and a mix of such days can be worse than any of the three.
- **`WATER` leaves what the other herds need.** Its liters leave the reserve and enough for every herd
  in line, at the levels that are forecast if none of them orders any more before then. They also
  leave what the bookings in that forecast hold from a newcomer, even if a hold has yet to begin
  (src/offers.stet). That it offers all the rest is only tested.

**Nothing is proved about how long you'll wait,** or that an estimate comes true. That a whole fill
arrives in the end is only tested. Giving way for one minute can cost you a night, if a herd that's
ahead of you in line arrives before you've finished.

The proofs leave out reading a message, wording its reply and surviving a power cut, which are only
tested. They take it that the store's library works as it says, and that working out the learned rate
doesn't panic. Only src/waterworks.stet is proved never to panic.

## What's checked as it runs
Each save is checked to change or remove no receipt, though that's proved too. A saved station is
checked as it's read, for possible levels and orders.

## What's only tested
`stet test --scripts` tries these on chosen and random cases, but nothing proves them.

- Messages are read and replies are worded as this page shows, the rate limit holds, and the well keeps
  in step with the clock.
- Orders and their numbers survive crashes, power cuts and a full disk, and are confirmed only once
  they're saved.
- `HERD` puts a herd at the end of the line, and `LEAVE` takes it out. A herd keeps its place through
  its own fills and as time passes, and an idle one is warned and forgotten at the right minute.
- `ASK` gives the same times as `BOOK` and `WATER` would, and `STATUS` shows what's held.
- Finishing times allow for small herds going first, whether the other herds order now, as they arrive
  or never. An order at some other time can still make a herd later.
- Data from earlier builds still opens (the folders in test/), and its herds take any number.
- The recovery is learned closely, and doesn't drift over months.
- Finishing times look six days ahead, and the estimates come close for some short lines. That puts no
  bound on how far off an offer or a finishing time can be.
