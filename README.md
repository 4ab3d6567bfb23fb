# Paid Data as Last Resort

This is a TCP server that gets a street map to a courier's phone by its deadline, for as little mobile data as it can. The phone opens a free connection over wireless, a paid one over mobile data, or both. It states a deadline, and a cap on the bytes that this delivery may pay for.

The server uses free wireless all it can. It pays only for what free wireless won't carry in time, as late as is safe and never past the cap. It warns the courier if the map is going to be late anyway, and ends with an account of the paid bytes.

## A first delivery
From the top of the project, build the server, give it a map of six bytes, and start it with one courier, Ann:

    stet build
    mkdir -p tmp/maps && echo hello > tmp/maps/city.map
    COURIERS=ann:ann-0123456789abcdef tmp/main --listen 127.0.0.1:7000 --maps tmp/maps --data tmp/data

It notes that it has no data or backup yet, and prints `listening on 127.0.0.1:7000`. Leave it running, and play Ann's phone from bash in another terminal. The comments show what the server sends.

On Monday she has free wireless, so the map comes at once and costs nothing. She confirms its one range by repeating the range's offset and checksum.

    exec 3<>/dev/tcp/127.0.0.1/7000
    echo "OPEN ann-0123456789abcdef free monday city.map $(($(date +%s) + 15)) 1000" >&3
    head -n 3 <&3              # OK 6, RANGE 0 6 363a3020 and hello
    echo "GOT 0 363a3020" >&3
    cat <&3                    # END on_time paid=0 kept=0 cap=1000

On Tuesday she has only mobile data, and again needs the map in 15 seconds. The server waits about 4 seconds, in case free wireless turns up, and then pays.

    exec 3<>/dev/tcp/127.0.0.1/7000
    echo "OPEN ann-0123456789abcdef paid tuesday city.map $(($(date +%s) + 15)) 1000" >&3
    head -n 4 <&3              # OK 6, PLAN paid …, RANGE 0 6 363a3020 and hello
    echo "GOT 0 363a3020" >&3
    cat <&3                    # END on_time paid=6 kept=6 cap=1000

On Wednesday her cap is 0, so she's warned. She asks what it would take, and raises the cap. Paste this one whole, since her deadline is only 10 seconds away.

    exec 3<>/dev/tcp/127.0.0.1/7000
    due=$(($(date +%s) + 10))
    echo "OPEN ann-0123456789abcdef paid wednesday city.map $due 0" >&3
    head -n 2 <&3              # OK 6 and WARN 6
    echo "QUOTE $due" >&3
    head -n 1 <&3              # NEED cap=6 short=0
    echo "AMEND 1 $due 20" >&3
    head -n 4 <&3              # TERMS 1 … 20, PLAN paid …, RANGE 0 6 363a3020 and hello
    echo "GOT 0 363a3020" >&3
    cat <&3                    # END on_time paid=6 kept=6 cap=20

Press Ctrl-C in the first terminal to stop the server.

## Running the server
| Setting | What it does |
|-|-|
| `COURIERS` | This variable lists `name:token` pairs, with commas between. Make each token from 16 random bytes. |
| `--listen` | Phones connect to this address and port. |
| `--maps` | Couriers can ask for any file in this folder whose name doesn't begin with a dot, so don't put a link to a saved file there. |
| `--data` | Deliveries and their accounts are saved in this folder. It may be inside `--maps`, but can't be that same folder. |
| `--paid-speed` | The server expects this many bytes a second of mobile data until it has measured some. The default is 64,000. Set it low if your couriers' signal is poor. |
| `--courier-connections` | One courier may hold this many open connections, of both kinds together. The default is 64, and a fleet that shares a token can have any number from 2 to 1,000,000. |

The server exits with 0 after SIGTERM, 2 for a bad setting, 3 if another server is using the data, 4 if the data is damaged, and 1 for any other failure.

To publish a map, copy it in under a name that begins with a dot, and then rename it to a new name. A map counts as replaced when its size, its modification time or its bytes change, and that ends its deliveries. So a new name lets deliveries of the old version finish.

Read [Limits](#limits) before real couriers rely on it.

## The protocol
Messages are lines of words with one space between. A phone's line ends with LF or CRLF, and has up to 1,024 bytes before that. Times are seconds since 1970. Sizes and caps are bytes, and a cap is at most 2^56. The names of maps and deliveries have up to 128 letters, digits, dots, dashes and underscores, and don't begin with a dot.

### What the phone sends
| Line | What it does |
|-|-|
| `OPEN token kind delivery map deadline cap` | This is the first line of every connection. `kind` is `free` or `paid`, and the server takes the phone's word for it. `delivery` is a name of the phone's choosing. The first OPEN starts the delivery, and later ones, with the same map, deadline and cap, join or resume it. They go on stating those first terms after an AMEND, and never put them back. A delivery has one connection of each kind, and a newer one replaces the older. |
| `GOT offset crc` | This is the receipt for a range, with the CRC-32 of the bytes that arrived, in hex. If that matches the header's, save the bytes before sending this. If not, discard them, and they'll come again. |
| `AMEND number deadline cap` | This sets both terms, up or down. `number` is from 1 to 2^56, and a delivery starts at 0. If it isn't above the one in force, nothing changes and the answer is the TERMS in force, so repeating is safe. A cap below what has been charged is set to that charge, so 0 means "stop spending". A range on its way stays charged, and can still be confirmed. |
| `QUOTE deadline` | This asks what that deadline would take, by the estimate as it stands, and changes nothing. |
| `CANCEL` | This ends the delivery, even after MISSED. Once that's saved, both connections hear `END cancelled`. A range on its way stays charged, and isn't kept. |

AMEND, QUOTE and CANCEL may be sent on either connection, also while a receipt is owed. Answers come in order, and may wait behind a range. A delivery that has ended just gives its END. An AMEND or a CANCEL that has arrived on a paid connection is heeded before that connection is charged again.

**An AMEND or a CANCEL counts once the server has received it whole, even if the phone hangs up at once.** But only TERMS or END shows that it arrived and was saved. A connection that has been replaced changes nothing, and a phone that hangs up before a new delivery's OK may have started nothing. To cancel a delivery whose map has been removed or replaced, send CANCEL in the same write as the OPEN.

**To use a name again once its delivery has ended, in any way, state another map, deadline or cap.** The new delivery starts from nothing. An OPEN with an ended delivery's first terms gets OK, TERMS if it was amended, and its END again. So a phone that missed the END can safely repeat itself, and one that reconnects can't spend the cap twice. A delivery is remembered until a week after the later of its first deadline and the one in force. One that hasn't ended, even after MISSED, keeps its name until then.

### What the server sends
| Line | What it means |
|-|-|
| `OK size` | The OPEN is accepted, and the map has this size. |
| `TERMS number deadline cap` | These terms are saved, and everything goes by them from now on. Both connections hear this after an amendment, and a new one right after its OK. Each then hears at once how things stand. |
| `NEED cap=… short=…` | This answers QUOTE. `cap` is what has been charged, plus what neither free delivery nor a paid range on its way will carry. `short` is the bytes that a WARN would give on those terms. Above 0, it means that more money won't help. |
| `DECLINED word` | Nothing has changed, and the connection stays open. The word is `past` for a deadline that isn't ahead, or `early` for a QUOTE before there's an estimate. |
| `RANGE offset size crc` | That many bytes of the map follow, up to 256 KB. The connection's next range waits for the receipt. If that doesn't come within a minute, the connection is closed, whatever else the phone sends. |
| `PLAN free` | Free delivery will finish in time. Either PLAN withdraws a warning. |
| `PLAN paid time` | Free delivery won't finish in time, so have a paid connection open by then. |
| `WARN bytes` | Both together will be this far short at the deadline. Open a paid connection, find better wireless, or amend the terms. |
| `MISSED paid=… kept=… cap=…` | The deadline has passed. Nothing more will be charged unless an AMEND sets a later one or the server's clock is set back, and free delivery goes on. |
| `END how paid=… kept=… cap=…` | This is the final account, after which the connection closes. `how` is `on_time`, `late`, `cancelled`, or `changed` if the map was replaced partway and needs a new delivery. `paid` counts every paid range, with retries, and `kept` is how much of the map they delivered. |
| `ERR word` | The connection closes, for one of the reasons below. |

A phone that loses its free signal can't hear a new plan, so it should open a paid connection then. An open one is sent no range until it's needed. A notice can be held up behind a range, so when its two connections disagree, a phone should go by the worse news.

**The cap in a NEED leaves nothing for retries.** With just that much, one lost range or a dip in free wireless brings the warning back, so ask for more. A higher cap doesn't make paying begin before the latest moment.

### The ERR words
| Word | What went wrong | What the phone should do |
|-|-|-|
| `bad` | The line is malformed or too long, or a value in it is out of range. | Correct the line. |
| `token` | The token isn't any courier's. | Get a valid token. |
| `busy` | The courier holds as many connections as she may, and this OPEN replaces none of them. It changes nothing. | Close another connection first. |
| `missing` | There's no such map, or it has been removed partway. | Check the name. A delivery can resume if its map is put back unchanged. |
| `past` | The delivery is new and its deadline isn't ahead, or the delivery has been forgotten. | Start a new one with a later deadline. |
| `terms` | The name belongs to a delivery that's still going, and that began with another map, deadline or cap. | State its first terms, to resume or cancel it, or choose another name. |
| `full` | The courier has 1,000 cancelled deliveries, or 1,000 others, so she can't start a new one. | Wait for old ones to be forgotten. She can still open the ones that she has. |
| `order` | The receipt isn't for the range that's on its way on this connection. | Connect again. Any range that was owed comes again, and a paid one is charged again. |
| `replaced` | A newer connection of this kind has opened for the delivery. | Carry on with the newer one. |
| `down` | The server is shutting down or full, can't save a change or read the map, or has had too many wrong tokens from the caller. | Connect again later. |

## How it decides
- **The cautious estimate** of free capacity is the time left, at half of the free speed over the last 10 seconds or the last minute, whichever is lower. Time without a signal counts. In the last 10 seconds it's nothing at all while no free range has been confirmed for 3 seconds, give or take one.
- **The latest moment** to begin paying is when the shortfall, or as much of it as the cap allows, would end 10 seconds before the deadline at half the paid speed. It's worked out again before every paid range, so paying pauses when it's ahead and stops if free wireless recovers.
- **Ranges** go from the front of the map on the free connection, and from the back on the paid one. Either takes over a range that's stuck on the other when it gets there.
- **A paid range is charged,** on disk, before it's sent, and stays charged whether or not it arrives.
- **Every range is checked** before it's sent. The server reads the whole map when a delivery starts, and saves a CRC-64 of each 64 KB for that.
- **Setting the server's clock back** while it runs only gives more time. Deadlines go by the clock as it stands, even one that had passed. Speeds and waits are measured as if there had been no step, also after a later restart.

## Limits
### Money
- The cap is spent even on a map that can't arrive, unless the phone amends or cancels. A WARN doesn't stop the paying.
- An AMEND or a CANCEL behind a stuck range can wait for up to a minute, while the other connection spends. A range is stuck when the phone has stopped reading it without closing. The line is dropped if a newer connection replaces that one meanwhile, so send it on the other connection too.
- Only the map's bytes count toward the cap. The protocol's lines and TCP's overhead don't, so a carrier will bill a few percent more.

### Lateness
A map can still be late, with money left, in these cases:
- The free signal is lost in about the last 4 seconds, which is too late to notice and pay.
- It's lost when more is missing than mobile data can carry in the time that's left. Before the last 10 seconds, a loss takes up to 10 to show in full.
- Free wireless slows sharply near the end, but still confirms a range every 3 seconds.
- Mobile data is under half as fast as expected, or no paid connection is open in time.
- The phone keeps sending AMENDs on its paid connection, or keeps 64 KB of other lines waiting there, which holds up its own paid ranges.
- The map is large and the disk is slow. A new delivery waits for its OK, and for any warning, until its map has been read. A resumed one doesn't wait, and other phones carry on meanwhile.

### The final account
- A stuck connection can miss its END if its delivery is over a week old and is forgotten meanwhile. It gets `ERR past` instead.
- A slow phone can miss its END too, if it sends a line after the ending, since that can reset the connection. Repeating the OPEN gets the account.

### Fleets
- Phones that share a token need delivery names of their own. Two that send the same OPEN can both hear `END on_time` when neither has the whole map.
- They also share the quota of 1,000 deliveries, finished ones included, and the limit on connections. One phone can use up either.
- A fleet that starts together waits while its map is read once for each connection. A phone whose deadline passes in that wait gets `ERR past`.

### The server's clock
- A clock that's over a week fast, and is put right, can forget a delivery and give its cap afresh.
- A step back while the server is down, or in the second before it stops, can make free wireless look slower or faster than it is. That lasts for as long as the step and a minute more.

### Maps that change
- A file that's still being copied, or that's half overwritten when it's read and stays so, can be delivered as if it were whole.
- A CRC catches accidents, but not a file that's been crafted to match it.
- A change that's only in what the phone already has may go unnoticed. The phone then gets the old version, whole.
- A delivery that was saved before there were checksums goes by the map's size and modification time alone.

### Security and load
- The server has no TLS, so put a TLS proxy in front of it before tokens cross public wireless.
- Each connection needs two open files (`ulimit -Hn`). With 1,024 there's room for 448 connections, which seven couriers can fill, since the limit on connections is only for each courier.
- That limit doesn't count connections that haven't sent a valid OPEN, or that have been refused or replaced and are still closing. One that's stuck in a write can take a minute to close.
- A courier can use up the disk or the network with the connections that she's allowed.

### Rolling back
Deliveries that an earlier build saved can be resumed, amended and cancelled. But an earlier build may refuse today's data folder, so back it up first if you may roll back.
- A build from before AMEND always refuses it.
- A build from before CANCEL refuses it once a delivery has been cancelled or a name has been used again.
- A build from before steps of the clock were counted refuses it once the clock has been set back.

## What's proved
The compiler proves the statements below for every input. In short, a delivery's paid bytes never exceed its cap, nothing is paid while the estimate says that free delivery will finish in time, and a connection that sees the estimate miss the deadline has a warning for the phone.

The proofs take the store, the token check and the other libraries at their word. They say nothing of a call that panics, and some leave out a clock that's set to 1970 or before. They take the time as the server tells it. The cap and the deadline here are those in force.

The rules for AMEND, QUOTE and CANCEL say what the server does when it acts on one. That it acts on each line that it's sent, and quotes the deadline that was asked for, is only tested. So is heeding a line after its phone has hung up.

**The cap and the account**
- A delivery's paid bytes never exceed the courier's cap. Every paid range that's assigned is charged in full, retries included, and a free one costs nothing.
- Reopening a delivery keeps the terms in force, its charges and what it has delivered. It succeeds on its first terms. Any others get `ERR terms` just if the name's delivery hasn't ended and isn't due to be forgotten.
- A new delivery is accepted if its name is free, its deadline is ahead, its map exists, and the courier has fewer than 1,000 cancelled deliveries and fewer than 1,000 others, counting those that have given up their names. It starts from nothing, and the one whose name it takes is remembered as it was, unless that's due to be forgotten.
- Once a delivery has ended, and for as long as it's remembered, neither its OPEN nor anything else that its connections do changes any delivery, and they're given its own account. So it isn't charged again or started afresh, and can't touch the name's next delivery.
- A range is sent only after it has been saved as assigned, with any charge, and it has the bytes that were read for it.
- `kept` is the bytes that paid ranges were the first to deliver. `on_time` means that the last missing byte was confirmed by the deadline, and `late` that it was after. An empty map is on time at once.
- The END line gives the ending, `paid`, `kept` and cap of a delivery that has ended, and those never change afterward.

**Amending and quoting**
- A delivery's cap and deadline change only by an AMEND that one of its own connections has just read. It takes effect if its number is above the one in force, its deadline is ahead, the delivery hasn't ended and the connection hasn't been replaced. Otherwise it changes nothing.
- The terms are then those that were asked for, with the cap raised to the charges if it's below them. Delivered bytes, charges, measured speeds and ranges on their way all stay.
- A TERMS line has the number, deadline and cap of the delivery as it was read from the saved state.
- A quote changes nothing, and its cap is the charges plus what the estimate leaves to be paid for. Amending at that moment to that cap, or a higher one, gives an estimate that's short by just the quote's `short`. A lower cap always gives one that's short.

**Cancelling**
- A delivery is cancelled only by a CANCEL that one of its own connections has just read. It takes effect if the delivery hasn't ended and the connection hasn't been replaced. Otherwise it changes nothing.
- Its account and terms stay as they stood, and its name is free for another map, deadline or cap. No other delivery changes, whether the courier's or anyone else's.

**Paying**
- No paid range is assigned while the estimate says that free delivery will finish in time, or after the deadline, and none is larger than the shortfall. So a courier never pays while the ranges confirmed over free wireless have kept up twice the speed that's needed, with one exception: the last 10 seconds, when none has been confirmed in this second or the two before it. A paid range is then as large as its connection, the missing bytes and the cap allow. A range counts for nothing until it's confirmed.
- Going by the estimate, paying never begins more than a second before the latest moment. From that moment, the server assigns a paid range whenever it checks for one, if the cap allows. That it checks in time is only tested.

**The estimate** is proved as a calculation. That it's fed the right guess and the right times is only tested.
- The free speed is exactly half of the lower of the two averages, rounded down, at any age of the delivery, or 0 in that one exception. Each confirmed free range counts in them once. There's always an estimate once the first 3 seconds are over.
- The paid speed starts at the guess. It's then the paid ranges' bytes divided by their time, and each range halves the weight of those before it. A lost range counts as no bytes, and an overdue one lowers the speed while it's still on its way.

**Plans and warnings** are proved for each connection by itself.
- Whenever a connection looks at an estimate that shows both together missing the deadline, it has a warning to send or has one standing. No WARN is raised otherwise, and `PLAN free` never stands while it sees free delivery falling short.
- When it's raised, a WARN has the bytes that the estimate leaves uncarried, and a `PLAN paid` has the last second that's safe.
- Once the deadline has passed, a connection that looks raises MISSED, and raises it again if the charges have changed.

**A whole map**
- A range counts as delivered only if a receipt on its own connection matches its offset and checksum, and a delivery is done only when no byte is missing.
- A range is sent only if the map's size and modification time, checked after the range is read, are still those of the delivery's version. If the delivery has checksums, the range is cut from the very bytes that passed the check against them.

**The limit on connections**
- An OPEN starts or joins a delivery only after it has been counted. It's let in if its courier is under the limit, or if it shares a place with a connection that's counted already, and is refused otherwise. Which connections share a place (those with the same delivery name and kind) is only tested.
- No courier's count exceeds the limit, and counting or dropping a connection leaves every other courier's alone.

**Privacy**
- A connection opens and works on just the delivery that its OPEN line names, under the courier whose token that line has.
- Nothing that it does there changes another courier's delivery, and nothing that it gets back from the saved state, refusals included, depends on one. That covers the actions that src/privacy.stet lists, which today are all of them but telling the time. It doesn't cover timing, or an `ERR down` from a server that others have filled.

**Every saved change** keeps these rules, which are also checked as it's saved.
- A delivery starts before its deadline, with checksums and with nothing paid. Its checksums and its map's version never change, and other first terms make it another delivery.
- The terms in force change only with a higher number and a deadline that's ahead, and that leaves the account alone.
- Nothing is charged unless free delivery is falling short and the latest moment has come. A charge is never undone.
- `on_time` and `late` agree with the time when the ending was saved, and a final account never changes.
- A delivery that gives up its name has ended, keeps its account, and doesn't start again while it's remembered.
- No delivery is forgotten until a week after both its first deadline and the one in force.

## What's only tested
Tests check the rest on chosen and generated cases, and no proof covers it. Most of them run the real server on a simulated network, disk and clock.

- The cap, the account and the TERMS that were heard hold through crashes, power failures and a full disk.
- Connections look at the estimate every second and at every change, give it the right time, and write out the notices and the account. They do so even when the phone stops reading a large range on its other connection.
- Both connections hear TERMS and then how things stand, answers come in order, and neither AMEND nor QUOTE extends a range's minute.
- Both connections hear an ending, within the limits above. A cancel whose END was heard outlives a crash, and a delivery can be cancelled when its map has gone.
- An AMEND or a CANCEL that has arrived on a paid connection is noticed before the next charge. It's proved that the connection looks.
- A restart writes off every paid range that was on its way.
- A phone's last news, over both its connections, is never better than the estimate. That's tested for connections that look at the same moments.
- A phone that has hung up isn't charged for another range.
- Setting the clock back doesn't put off paying, lower the free speed or hide a lost signal. That's tested only on a simulated clock.
- Connections go on asking for ranges and recording receipts until the map is done, and better news is sent when it's due.
- The estimate is good enough to get maps there on time, apart from the cases under [Lateness](#lateness).
- A connection counts for as long as it's open, and stops counting when it closes or is replaced. An ended delivery's connections count apart from its name's new ones.
- The phone's lines are read correctly, and OK, RANGE, DECLINED and ERR have the right format.
- The lines that a courier hears are the same whatever another has done, and tokens aren't logged or saved.
- A map's checksums are worked out and compared correctly, and reading it doesn't hold up other phones.
- The server won't start with its data in the folder of maps, or on data that another server is using.
- A delivery whose map was replaced ends without a further charge, a connection that doesn't confirm its range is closed, and the server shuts down cleanly.

test/run.stet runs the built server with a 256 MB map, with the largest AMEND, with 20 phones waiting on a 64 GB one, with 300 phones at once, with phones that hang up or reset at once, and with 1,000 cancelled and 1,000 finished deliveries under one name. That a range's minute also ends a write to a phone that's still reading slowly was only tried by hand.

## The code
Run `stet prove --thorough` for the proofs, and `stet test --thorough --scripts` for the tests. NOTES.md has the rules that must always hold, and the finer points of behavior. These files are in src/.

| Files | What they do |
|-|-|
| main.stet, restart.stet | They read the settings, write off the last run's ranges, and listen. |
| talk.stet, roster.stet | They let a phone in, and count each courier's connections. |
| transfer.stet, flow.stet, backlog.stet | They run a connection, write to it, and read the lines that it leaves behind. |
| protocol.stet, terms.stet, refusal.stet, notices.stet | They read and write the lines, and decide what to tell the phone. |
| changes.stet, state.stet, saved_rules.stet | They save what becomes of deliveries, and check each change. |
| delivery.stet, ledger.stet, gauges.stet, estimate.stet | They count one delivery's bytes, measure its speeds, and plan its paying. |
| maps.stet, checksums.stet | They read maps, and check their bytes. |
| clocks.stet, timekeeper.stet | They tell the time, and save the clock's steps back. |
| privacy.stet, quota.stet | They're only for proofs. |
| scenes/, main.tests, phone.tests | They test the whole server, with a file in scenes/ for each subject. |
