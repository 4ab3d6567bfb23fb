# Paid Data as Last Resort

A TCP server that gets a street map to a courier's phone by its deadline. It uses free wireless all it can, and mobile data only for what free wireless won't carry in time, as late as is safe and never past the courier's cap.

## Running it
Build it with `stet build`, which writes tmp/main. Then:

    mkdir -p /tmp/maps && echo hello > /tmp/maps/city.map
    COURIERS=ann:ann-0123456789abcdef tmp/main --listen 127.0.0.1:7000 --maps /tmp/maps --data data

COURIERS lists `name:token` pairs, with commas between. Make each token from 16 random bytes. `--paid-speed` is the bytes a second to expect of mobile data until it has been measured (64,000 by default), so set it low if your couriers' signal is poor. The server has no TLS, so put a TLS proxy in front of it before tokens cross public wireless.

To play a phone that has no free wireless and needs the map in 15 seconds, in bash:

    exec 3<>/dev/tcp/127.0.0.1/7000
    echo "OPEN ann-0123456789abcdef paid monday city.map $(($(date +%s) + 15)) 1000" >&3
    head -n 4 <&3              # OK 6, PLAN paid …, and 4 seconds in, RANGE 0 6 363a3020 and hello
    echo "GOT 0 363a3020" >&3
    cat <&3                    # END on_time paid=6 kept=6 cap=1000

## The protocol
Messages are lines of words with one space between. Times are seconds since 1970, and sizes are bytes.

| The phone sends | |
|-|-|
| `OPEN token kind delivery map deadline cap` | The first line of every connection. `kind` is `free` or `paid`. `delivery` is a name of the phone's choosing: the first OPEN starts it, and later ones, with the same map, deadline and cap, join or resume it. |
| `GOT offset crc` | The receipt for a range, with the CRC-32 of the bytes that arrived, in hex. If that matches the header's, save the bytes before sending this. If not, discard them, and they'll come again. |

| The server sends | |
|-|-|
| `OK size` | The map's size. |
| `RANGE offset size crc` | Followed by that many bytes of the map. The connection's next range waits for the receipt. |
| `PLAN free` | Free delivery will finish in time. Either PLAN withdraws a warning. |
| `PLAN paid time` | It won't, so have a paid connection open by then. |
| `WARN bytes` | Both together will be this far short at the deadline. Open a paid connection, or find better wireless. |
| `MISSED paid=… kept=… cap=…` | The deadline has passed. Nothing more will be charged, and free delivery goes on. |
| `END how paid=… kept=… cap=…` | The final account, after which the connection closes. `how` is `on_time`, `late`, or `changed` if the map was replaced partway and needs a new delivery. `paid` counts every paid range, with retries, and `kept` is how much of the map they delivered. |
| `ERR word` | The connection closes. src/refusal.stet explains each word. |

A phone that loses its free signal can't hear a new plan, so it should open a paid connection then. An open one is sent no range until it's needed.

## How it decides
- **The cautious estimate** of free capacity is the time left, at half of the free speed over the last 10 seconds or the last minute, whichever is lower. Time without a signal counts.
- **The latest moment** to begin paying is when the shortfall, or as much of it as the cap allows, would end 10 seconds before the deadline at half the paid speed. It's worked out again before every paid range, so paying pauses when it's ahead and stops if free wireless recovers.
- **Ranges** go from the front of the map on the free connection, and from the back on the paid one. Either takes over a range that's stuck on the other when it gets there.
- **A paid range is charged,** on disk, before it's sent.

In src/, ledger.stet counts bytes, gauges.stet measures speeds and estimate.stet plans. delivery.stet joins those, notices.stet decides what to tell the phone, and state.stet saves deliveries. talk.stet and transfer.stet run a connection.

## What's proved
- A delivery's paid bytes never exceed the courier's cap. Every paid range that's assigned is charged in full, retries included, and a free one costs nothing.
- No paid range is assigned while the estimate says that free delivery will finish in time, or after the deadline, and none is larger than the shortfall.
- Going by the estimate, paying begins within a second of the latest moment: a paid connection that asks earlier gets no range, and from then on it gets one if the cap allows.
- Whenever a connection looks at an estimate that shows both together missing the deadline, it has a warning to send or has one standing. No WARN is raised otherwise.
- The estimate counts on no free capacity after 10 seconds with nothing confirmed. Once a delivery is a minute old, it counts on at most half of the recorded free speed.
- Only a confirmed range makes bytes count as delivered, and a delivery is done only when none is missing.

## What's checked on every saved change
A delivery's terms never change, a charge is never undone, nothing is charged unless free delivery is falling short, and no delivery is forgotten before its deadline. Nothing is saved if one of these is broken.

## What's only tested
- That a connection sends just the range that was assigned, after its charge is saved, so that the cap and the account hold through crashes, power failures and a full disk.
- That connections look at the estimate every second and at every change, and write out the notices and the account.
- Recording the speeds, and so whether the estimate is any good. A signal that's lost near the deadline can still make a map late.
- Checksums, noticing a replaced map, tokens, quotas and shutting down.

test/run.stet runs the built server with a 256 MB map and 300 phones at once.
