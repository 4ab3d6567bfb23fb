# Paid Data as Last Resort

A TCP server that gets a street map to a courier's phone by its deadline. It uses free wireless all it can, and mobile data only for what free wireless won't carry in time, as late as is safe and never past the courier's cap.

## Running it
Build it with `stet build`, which writes tmp/main. Then:

    mkdir -p /tmp/maps && echo hello > /tmp/maps/city.map
    COURIERS=ann:ann-0123456789abcdef tmp/main --listen 127.0.0.1:7000 --maps /tmp/maps --data data

COURIERS lists `name:token` pairs, with commas between. Make each token from 16 random bytes. `--paid-speed` is the bytes a second to expect of mobile data until it has been measured (64,000 by default), so set it low if your couriers' signal is poor. The server has no TLS, so put a TLS proxy in front of it before tokens cross public wireless.

Couriers can ask for any file in `--maps` whose name doesn't begin with a dot, so the server refuses to start, with exit code 2, if `--data` is that same folder. It may be a folder inside it. Don't put a link to a saved file among the maps. To publish a map, copy it in under a name that begins with a dot, and then rename it to a new name. A file that's still being copied can be delivered as if it were whole. Allow the process two open files for each connection (`ulimit -Hn`).

A courier may hold 64 open connections, of both kinds together, and an OPEN past that gets `ERR busy` and changes nothing. One that replaces an open connection is always let in. For a fleet that shares a token, `--courier-connections` sets another number, from 2 to 1,000,000. The limit doesn't protect against:
- many couriers together, or a limit that's too high for the server. With 1,024 open files there's room for 448 connections, which seven couriers can fill.
- connections that haven't sent a valid OPEN, or that have been refused or replaced and are still closing. One that's stuck in a write can take a minute.
- a courier who uses up the disk or the network with the connections that are allowed, or one phone of a fleet that takes all of its token's.

The server reads the whole map when a delivery starts, and saves a CRC-64 of each 64 KB, against which it checks every range. Other phones carry on meanwhile, but that phone waits for its OK, and for any warning, for as long as the disk takes. A resumed delivery doesn't wait. These limits remain:
- A CRC catches accidents, but not a file that's been crafted to match it.
- A change that's only in what the phone already has may go unnoticed. The phone then gets the old version, whole.
- A file that's half overwritten when it's read, and stays so, counts as a version.
- A delivery that was saved before there were checksums goes by the map's size and modification time alone.

Deliveries that an earlier build saved can be resumed, amended and cancelled. But a build from before AMEND refuses today's data folder, and so does one from before CANCEL once a delivery has been cancelled or a name used again, and one from before steps of the clock were counted once it has been set back, so back it up first if you may roll back.

To play a phone that has no free wireless and needs the map in 15 seconds, in bash:

    exec 3<>/dev/tcp/127.0.0.1/7000
    echo "OPEN ann-0123456789abcdef paid monday city.map $(($(date +%s) + 15)) 1000" >&3
    head -n 4 <&3              # OK 6, PLAN paid …, and 4 seconds in, RANGE 0 6 363a3020 and hello
    echo "GOT 0 363a3020" >&3
    cat <&3                    # END on_time paid=6 kept=6 cap=1000

To play one that's warned, and answers by raising its cap:

    exec 3<>/dev/tcp/127.0.0.1/7000
    due=$(($(date +%s) + 10))
    echo "OPEN ann-0123456789abcdef paid tuesday city.map $due 0" >&3
    head -n 2 <&3              # OK 6, and WARN 6
    echo "QUOTE $due" >&3
    head -n 1 <&3              # NEED cap=6 short=0
    echo "AMEND 1 $due 20" >&3
    head -n 4 <&3              # TERMS 1 … 20, PLAN paid …, RANGE 0 6 363a3020 and hello
    echo "GOT 0 363a3020" >&3
    cat <&3                    # END on_time paid=6 kept=6 cap=20

**The cap in a NEED leaves nothing for retries.** With just that much, one lost range or a dip in free wireless brings the warning back, so ask for more. A higher cap doesn't make paying begin before the latest moment.

## The protocol
Messages are lines of words with one space between. Times are seconds since 1970, and sizes are bytes.

| The phone sends | |
|-|-|
| `OPEN token kind delivery map deadline cap` | The first line of every connection. `kind` is `free` or `paid`. `delivery` is a name of the phone's choosing, which can be used again once its delivery has ended: the first OPEN starts it, and later ones, with the same map, deadline and cap, join or resume it. It goes on stating those first terms after an AMEND, and never puts them back. |
| `GOT offset crc` | The receipt for a range, with the CRC-32 of the bytes that arrived, in hex. If that matches the header's, save the bytes before sending this. If not, discard them, and they'll come again. |
| `AMEND number deadline cap` | Sets both, up or down. `number` is from 1 to 2^56, and a delivery starts at 0. If it isn't above the one in force, nothing changes and the answer is the TERMS in force, so repeating is safe. A cap below what has been charged is set to that charge, so 0 means "stop spending". A range on its way stays charged, and can still be confirmed. |
| `QUOTE deadline` | Asks what that deadline would take, by the estimate as it stands, and changes nothing. |
| `CANCEL` | Ends the delivery, even after MISSED. Once that's saved, both connections hear `END cancelled`. A range on its way stays charged, and isn't kept. |

AMEND, QUOTE and CANCEL may be sent on either connection, also while a receipt is owed, but they don't extend a range's minute. Answers come in order, and may wait behind a range. A delivery that has ended just gives its END. An AMEND or a CANCEL that has arrived on a paid connection is heeded before that connection is charged again, so a phone that keeps sending AMENDs, or keeps 64 KB of other lines waiting, holds up its own paid ranges.

**An AMEND or a CANCEL counts once the server has received it whole, even if the phone hangs up at once.** But only TERMS or END shows that it arrived and was saved. A connection that has been replaced changes nothing, and a phone that hangs up before a new delivery's OK may have started nothing. A line behind a range that the phone has stopped reading, without closing, waits for up to a minute, so send it on the other connection too.

**To use a name again once its delivery has ended, in any way, state another map, deadline or cap.** An OPEN with its own first terms gets its END again, so a phone that missed the END can safely repeat itself, and one that reconnects can't spend the cap twice. To cancel a delivery whose map has been removed, send CANCEL in the same write as the OPEN. Deliveries are remembered until a week after their deadlines, and one that hasn't ended keeps its name until then. A courier who has 1,000 cancelled ones, or 1,000 others, gets `ERR full` for a new one.

| The server sends | |
|-|-|
| `OK size` | The map's size. |
| `TERMS number deadline cap` | The terms in force, which are saved, and which everything goes by from now on. Both connections hear it after an amendment, and a new one right after its OK. Each then hears at once how things stand. |
| `NEED cap=… short=…` | The answer to QUOTE. `cap` is what has been charged, plus what neither free delivery nor a paid range on its way will carry. `short` is the bytes that a WARN would give on those terms. Above 0, it means that more money won't help. |
| `DECLINED word` | Nothing has changed, and the connection stays open. It's `past` for a deadline that isn't ahead, or `early` for a QUOTE before there's an estimate. |
| `RANGE offset size crc` | Followed by that many bytes of the map. The connection's next range waits for the receipt. |
| `PLAN free` | Free delivery will finish in time. Either PLAN withdraws a warning. |
| `PLAN paid time` | It won't, so have a paid connection open by then. |
| `WARN bytes` | Both together will be this far short at the deadline. Open a paid connection, find better wireless, or amend the terms. |
| `MISSED paid=… kept=… cap=…` | The deadline has passed. Nothing more will be charged unless an AMEND sets a later one or the server's clock is set back, and free delivery goes on. |
| `END how paid=… kept=… cap=…` | The final account, after which the connection closes. `how` is `on_time`, `late`, `cancelled`, or `changed` if the map was replaced partway and needs a new delivery. `paid` counts every paid range, with retries, and `kept` is how much of the map they delivered. |
| `ERR word` | The connection closes. src/refusal.stet explains each word. |

A phone that loses its free signal can't hear a new plan, so it should open a paid connection then. An open one is sent no range until it's needed. A notice can be held up behind a range, so when its two connections disagree, a phone should go by the worse news.

## How it decides
- **The cautious estimate** of free capacity is the time left, at half of the free speed over the last 10 seconds or the last minute, whichever is lower. Time without a signal counts. In the last 10 seconds it's nothing at all while no free range has been confirmed for 3 seconds, give or take one.
- **The latest moment** to begin paying is when the shortfall, or as much of it as the cap allows, would end 10 seconds before the deadline at half the paid speed. It's worked out again before every paid range, so paying pauses when it's ahead and stops if free wireless recovers.
- **Ranges** go from the front of the map on the free connection, and from the back on the paid one. Either takes over a range that's stuck on the other when it gets there.
- **A paid range is charged,** on disk, before it's sent.
- **Setting the server's clock back** while it runs only gives more time. Deadlines go by the clock as it stands, even one that had passed, and speeds are measured as if there had been no step. A step while it's down can upset the free speed for as long as the step and a minute more.

**A map can still be late,** with money left, if:
- the free signal is lost in about the last 4 seconds, which is too late to notice and pay.
- it's lost when more is missing than mobile data can carry in the time that's left. Before the last 10 seconds, a loss takes up to 10 to show in full.
- free wireless slows sharply near the end, but still confirms a range every 3 seconds.
- mobile data is under half as fast as expected, or no paid connection is open in time.

In src/, ledger.stet counts bytes, gauges.stet measures speeds and estimate.stet plans. delivery.stet joins those, notices.stet decides what to tell the phone, and state.stet saves deliveries. clocks.stet tells the time. maps.stet reads maps, and checksums.stet checks their bytes. talk.stet and transfer.stet run a connection, backlog.stet reads the lines that it leaves behind, and roster.stet counts each courier's. privacy.stet and quota.stet are only for proofs.

## What's proved
The proofs take the store, the token check and the other libraries at their word. They say nothing of a call that panics, and some leave out a clock that's set to 1970 or before. They take the time as the server tells it. The cap and the deadline here are those in force.

The rules for AMEND, QUOTE and CANCEL say what the server does when it acts on one. That it acts on each line that it's sent, and quotes the deadline that was asked for, is only tested. So is heeding a line after its phone has hung up.

**The cap and the account**
- A delivery's paid bytes never exceed the courier's cap. Every paid range that's assigned is charged in full, retries included, and a free one costs nothing. Only the map's bytes count, so a carrier will bill somewhat more.
- Reopening a delivery keeps the terms in force, its charges and what it has delivered. It succeeds on its first terms. Any others get `ERR terms` just if the name's delivery hasn't ended and isn't due to be forgotten.
- A new delivery is accepted if its name is free, its deadline is ahead, its map exists, and the courier has fewer than 1,000 cancelled deliveries and fewer than 1,000 others, counting those that have given up their names. It starts from nothing, and the one whose name it takes is remembered as it was, unless that's due to be forgotten.
- Once a delivery has ended, and for as long as it's remembered, neither its OPEN nor anything else that its connections do changes any delivery, and they're given its own account. So it isn't charged again or started afresh, and can't touch the name's next delivery.
- A range is sent only after it has been saved as assigned, with any charge, and it has the bytes that were read for it.
- `kept` is the bytes that paid ranges were the first to deliver. `on_time` means that the last missing byte was confirmed by the deadline, and `late` that it was after. An empty map is on time at once.
- The END line gives the ending, `paid`, `kept` and cap of a delivery that has ended, and those never change afterward.

**Amending and quoting**
- A delivery's cap and deadline change only by an AMEND that one of its own connections has just read. It takes effect if its number is above the one in force, its deadline is ahead, the delivery hasn't ended and the connection hasn't been replaced. Otherwise it changes nothing.
- The terms are then those that were asked for, with the cap raised to the charges if it's below them. Delivered bytes, charges, measured speeds and ranges on their way all stay.
- A TERMS line has the number, deadline and cap of the delivery as it was read from the saved state.
- A quote changes nothing, and its cap is the charges plus what the estimate leaves to be paid for. Amending at that moment to that cap, or a higher one, gives an estimate that's short by just the quote's `short`. A lower cap always gives one that's short.

**Cancelling**
- A delivery is cancelled only by a CANCEL that one of its own connections has just read. It takes effect if the delivery hasn't ended and the connection hasn't been replaced. Otherwise it changes nothing.
- Its account and terms stay as they stood, and its name is free for another map, deadline or cap. No other delivery changes, whether the courier's or anyone else's.

**Paying**
- No paid range is assigned while the estimate says that free delivery will finish in time, or after the deadline, and none is larger than the shortfall. So a courier never pays while the ranges confirmed over free wireless have kept up twice the speed that's needed, with one exception: the last 10 seconds, when none has been confirmed in this second or the two before it. A paid range is then as large as its connection, the missing bytes and the cap allow. A range counts for nothing until it's confirmed.
- Going by the estimate, paying never begins more than a second before the latest moment. From that moment, the server assigns a paid range whenever it checks for one, if the cap allows. That it checks in time is only tested.

**The estimate,** as a calculation. That it's fed the right guess and the right times is only tested.
- The free speed is exactly half of the lower of the two averages, rounded down, at any age of the delivery, or 0 in that one exception. Each confirmed free range counts in them once. There's always an estimate once the first 3 seconds are over.
- The paid speed starts at the guess. It's then the paid ranges' bytes divided by their time, and each range halves the weight of those before it. A lost range counts as no bytes, and an overdue one lowers the speed while it's still on its way.

**Plans and warnings,** for each connection by itself
- Whenever a connection looks at an estimate that shows both together missing the deadline, it has a warning to send or has one standing. No WARN is raised otherwise, and `PLAN free` never stands while it sees free delivery falling short.
- When it's raised, a WARN has the bytes that the estimate leaves uncarried, and a `PLAN paid` has the last second that's safe.
- Once the deadline has passed, a connection that looks raises MISSED, and raises it again if the charges have changed.

**A whole map**
- A range counts as delivered only if a receipt on its own connection matches its offset and checksum, and a delivery is done only when no byte is missing.
- A range is sent only if the map's size and modification time, checked after the range is read, are still those of the delivery's version. If the delivery has checksums, the range is cut from the very bytes that passed the check against them.

**The limit on connections**
- An OPEN starts or joins a delivery only after it has been counted. It's let in if its courier is under the limit, or if it shares a place with a connection that's counted already, and is refused otherwise. Which connections share a place (those with the same delivery name and kind) is only tested.
- No courier's count exceeds the limit, and counting or dropping a connection leaves every other courier's alone.

**Privacy**
- A connection opens and works on just the delivery that its OPEN line names, under the courier whose token that line has.
- Nothing that it does there changes another courier's delivery, and nothing that it gets back from the saved state, refusals included, depends on one. That covers the actions that src/privacy.stet lists, which today are all of them but telling the time. It doesn't cover timing, or an `ERR down` from a server that others have filled.

**Every saved change** keeps these rules, which are also checked as it's saved.
- A delivery starts before its deadline, with checksums and with nothing paid. Its checksums and its map's version never change, and other first terms make it another delivery.
- The terms in force change only with a higher number and a deadline that's ahead, and that leaves the account alone.
- Nothing is charged unless free delivery is falling short and the latest moment has come. A charge is never undone.
- `on_time` and `late` agree with the time when the ending was saved, and a final account never changes.
- A delivery that gives up its name has ended, keeps its account, and doesn't start again while it's remembered.
- No delivery is forgotten until a week after both its first deadline and the one in force.

## What's only tested
- That the cap, the account and the TERMS that were heard hold through crashes, power failures and a full disk.
- That connections look at the estimate every second and at every change, give it the right time, and write out the notices and the account. That includes a phone that stops reading a large range on its other connection.
- That both connections hear TERMS and then how things stand, that answers come in order, and that neither AMEND nor QUOTE extends a range's minute.
- That both connections hear an ending (but one that's stuck in a write gets `ERR past` if the delivery is over a week old and is forgotten meanwhile), that a cancel whose END was heard outlives a crash, and that a delivery can be cancelled when its map has gone.
- That an AMEND or a CANCEL that has arrived on a paid connection is noticed before the next charge. It's proved that the connection looks.
- That a restart writes off every paid range that was on its way.
- That a phone's last news, over both its connections, is never better than the estimate. That's tested for connections that look at the same moments.
- That a phone that has hung up isn't charged for another range.
- Telling the time: that setting the clock back doesn't put off paying, lower the free speed or hide a lost signal. That was tested on a simulated clock.
- That connections go on asking for ranges and recording receipts until the map is done, and when better news is sent.
- Whether the estimate is any good. "How it decides" says what can still be late.
- That a connection counts for as long as it's open, and stops when it closes or is replaced. That includes counting an ended delivery's connections apart from its name's new ones.
- Reading the phone's lines, and the format of OK, RANGE, DECLINED and ERR.
- That the lines a courier hears are the same whatever another has done, and that tokens aren't logged or saved.
- Working out and comparing a map's checksums, and that reading it doesn't hold up other phones.
- That the server won't start with its data in the folder of maps.
- Ending a delivery whose map was replaced, without a further charge, closing a connection that doesn't confirm its range, and shutting down.

test/run.stet runs the built server with a 256 MB map, with the largest AMEND, with 20 phones waiting on a 64 GB one, with 300 phones at once, with phones that hang up or reset at once, and with 1,000 cancelled and 1,000 finished deliveries under one name. That a range's minute also ends a write to a phone that's still reading slowly was only tried by hand.
