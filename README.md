# Solar Well For Herds

A herding family may travel hours to a well, so it helps to ask ahead. This UDP server plays the
controller of a solar pump on a slow well. It simulates the sun, the well, a tank and a trough, learns
how fast the well recovers, and tells herders how many animals it can water and when they'll be done.

## Running it

    stet build
    tmp/main --listen 127.0.0.1:7300 --speed 60

`--speed 60` makes a minute pass each second (the default is real time). `--recovery 200` sets the
well's true recovery in liters an hour, which the controller has to find out for itself. The state is
saved in `--data`, which is `data` by default. Nobody signs in, so listen only where you trust the
callers. Then, in bash:

    ask() { (exec 3<> /dev/udp/127.0.0.1/7300; echo "$1" >&3; timeout 2 head -n 1 <&3); }
    ask 'WATER'
    ask 'HERD bat #1 120 sheep 8 horses in 1h'
    ask 'FILL bat #2 880L'
    ask 'FILL bat #2 880L'

At five on a Tuesday morning, the replies are:

    OK Tue 05:00 1960L to spare: 392 sheep or 490 goats or 65 cattle or 56 horses or 32 camels
    OK bat #1 need 880L, ordered 0L, drunk 0L, done about Tue 06:30 if all is ordered
    OK bat #2 need 880L, ordered 880L, drunk 0L, done about Tue 06:30
    SEEN bat #2 need 880L, ordered 880L, drunk 0L, done about Tue 06:30

## Messages
Each is one datagram of at most 160 bytes, in upper or lower case. Times are Ulaanbaatar's.

| Message | What it does |
|-|-|
| `WATER [in 3h]` | Says how many more animals could drink then, without waiting for the pump |
| `HERD name #n 120 sheep 8 horses [in 90m]` | Puts a herd in line |
| `FILL name #n 500L` | Orders some or all of the herd's water, for when it's at the well |
| `LEAVE name #n` | Takes the herd out of line, and cancels what it hasn't drunk |
| `WHEN name` | Says how far the herd has got, and when it will be done |
| `STATUS` | Shows the sun, the pump, the water levels and the learned recovery |

Give each new order a number `#n` that you have never used under that name. If you get no reply, or
`RETRY`, send the very same message again. `OK` means that it's accepted, `SEEN` that it was accepted
before and nothing more was done, and `NO` that it's refused.

## The well
The water rests 300 cm deep, at 10 L a centimeter, and the intake is at 50 cm. The pump stops at
60 cm and waits for 90 cm. It lifts 20 L a minute in full sun, into a 5,000 L tank whose last 500 L
are the household's reserve. The trough holds 400 L, and a herd drinks 30 L a minute from it. A sheep
needs 5 L, a goat 4, a cow 30, a horse 35 and a camel 60.

The controller works out the recovery from a level gauge and the pump's meter (src/learning.stet).
For an estimate, it runs a copy of the station ahead at that rate (src/forecast.stet).

## What's proved
- The intake is always under at least 10 cm of water. Once the pump has stopped for low water, the
  level doesn't fall until it has been back to the restart level (src/waterworks.stet).
- Water goes to the trough only if the whole reserve is left in the tank (src/waterworks.stet).
- An accepted fill orders exactly its liters. A refused order, or one whose name and number have been
  seen before, changes nothing at the well. No number is ever forgotten (src/state.stet).
- A herd never drinks more than was ordered for it. One that's owed water isn't dropped as idle, or
  by an order in another name (src/herds.stet).
- In each simulated minute, all the water is accounted for (src/station.stet).
- The liters that `WATER` offers leave the reserve and enough for every herd in line, at the forecast
  levels (src/forecast.stet).

## What's only tested
Reading messages and wording replies; that orders and their numbers survive crashes, power cuts and a
full disk; that ordered water does arrive, and in turn; how well the recovery is learned; and how good
the forecasts are.
