# Reviews

## 2027-01-09, at 37ce313
One small bug, and six gaps for the owner. Nothing that was tried broke a cap, left a paid byte out of an account, mixed two maps or reached another courier's delivery. T is the second in which a case starts.

### What was tried
- On the built server: cancelling, reusing the name and repeating the OPEN, also across `kill -9`; 1,000 cancels with a limit of 2 connections; up to 8,000 QUOTEs ahead of a CANCEL; lines split in two after long silences; hang-ups and half-closes; the largest deadline, cap and amendment number.
- 300 random rides on throttled links, with lost signals and cancels, half of them through four kills. Each was checked for its cap, its account, its bytes and its warning.
- Maps that were empty, 64 GB, links, pipes, folders or full of protocol lines, and ones that were cut short or swapped partway. `--data` as other spellings of `--maps`.
- One courier flooding 60 connections with QUOTE or AMEND. Another's 20 MB map took 2 s, against 0.1 s.
- In scenes that aren't committed: a clock moved on by 8 days and by a year, and connections that are stuck in a write.

### Bug
**1. Cancelling a delivery that's over a week old can leave its other connection with no account.** Seen in a scene, with a map of 900,000 bytes.
- Input: Ann opens `monday` with T+50 and a cap of 0, and hangs up after OK. Eight days later she opens both connections on those terms. On the free one she confirms five ranges and doesn't yet read the sixth. A second later she sends `CANCEL` on the paid one, hears END, and starts a new `monday`. Then she reads the free one.
- Right answer: the range, and then `END cancelled paid=0 kept=0 cap=0`. The ticket says that both connections hear it, and NOTES.md that a stuck one "hears its own END, whatever has its name by then".
- What it did: the range, and then `ERR replaced`. Repeating that OPEN gets `ERR terms`. The harm is small, since the paid connection had the account.

### For the owner to decide
These were all seen. The program's documents allow each, but each could hurt a courier.

1. **A finished delivery can block its name for good.** Ann finishes `monday`. A year later, and after a restart, a new `monday` still gets `ERR terms`, and CANCEL doesn't free a finished delivery's name. It comes free only when she starts a delivery under another name. The ticket says that phones name deliveries after shifts, so one that has used all of its names is locked out. Should an old delivery give way to a new one of the same name?
2. **A signal that's lost in the last 10 seconds can make a map late by a few bytes, with money left and no useful warning.** A map of 600,000 bytes is due at T+40, with a cap of 1,200,000. Free carries 10,000 bytes a second and paid 300,000, and each range takes 0.1 s more. Free stops at T+32. The server sent 76 paid ranges, warned only at the deadline, and gave `MISSED paid=313241` with 39 bytes missing. It does the same if the free connection closes. With the signal lost at T+25, it sent `WARN 78` a tenth of a second before `END on_time`. Should it stop counting on free wireless inside the 10-second margin?
3. **A CANCEL is lost if the phone hangs up without waiting for END.** Ann has a paid connection open with T+14, a cap of 100,000 and `--paid-speed 1000000`. On a free one she sends OPEN and CANCEL in one write, and closes at once. Nothing is cancelled, and the paid connection goes on to `END on_time paid=100000`. On loopback that CANCEL was lost 10 times in 10, and once in 10 on a paid connection. An AMEND is lost in the same way, and so is a CANCEL behind a range that she has stopped reading. Should a line that has arrived be heeded after a write fails?
4. **A cancelled delivery can't be asked for again on the same terms** (open in NOTES.md). After cancelling by mistake, the same name, map, deadline and cap get `END cancelled`, and no map. A phone that takes its deadline from the shift and its cap from a setting would send just that.
5. **1,000 cancels shut a courier out** (open in NOTES.md). Every new delivery then gets `ERR full`, also after a restart, until a week after those deadlines. With deadlines far ahead that's for good, and nothing clears them. A fleet that shares a token shares this.
6. **A slow phone can lose the END on its other connection.** Ann cancels on paid while reading a free range of 256 KB at 40 KB a second. Three seconds later she sends CANCEL on the free one too, and it's reset before the END. If she stays silent, the END arrives. This is the server library's way of closing, and repeating the OPEN gets the account.

## 2027-01-09, second review, at 01ae6d7
Two bugs, both after the server's clock is set back, and six more gaps for the owner. With the clock left alone, nothing that was tried broke a rule. The first review's findings weren't tried again.

### What was tried
- Data that three earlier builds saved (e203cae, f6d4584 and 206e0a0), resumed, amended and cancelled by this one, and then rolled back. All went as README.md says.
- Saved files that were cut short, altered or removed, a data folder moved while in use, a second server on it, and writes that failed at a file size limit. The server refused to start or to go on, or kept the charges.
- 400 random rides with AMEND and QUOTE on both connections, bad receipts and hang-ups, through six kills and shutdowns. Each was checked for its TERMS, its cap, its account and its bytes.
- A paid connection that waited 15 minutes, a 10-minute ride on a slow link, an AMEND 10 minutes after MISSED, and receipts during a shutdown.
- 1,000 CANCELs that arrived in two halves just as paying began, odd lines, and maps that became folders, pipes or looping links partway.
- 6,000 waiting connections, 600 strangers on a server with room for 448, and 400 connections starting on one 1 GB map.
- In scenes that aren't committed: the clock set back by 5 to 90 seconds, and set 8 days ahead and put right.

### Bugs
Both were seen in scenes, with `move_clock`.

**1. A delivery that starts just after the clock is set back is paid for too late, and misses its deadline.**
- Input: a map of 1,000,000 bytes, and mobile data at the assumed 64,000 a second. Bo opens a delivery, and a second later the clock is set back 30 seconds. T is the time that it then shows. Ann at once opens a paid connection with T+45 and a cap of 1,000,000, and confirms each range at that speed.
- Right answer: a first range at about T+3, and `END on_time`, as she gets with no step, with a step of 90 seconds, or without Bo. Rule 3 says that paying doesn't begin after the latest safe moment, and README.md that "setting the clock back doesn't make a paid map late".
- What it did: it sent `PLAN paid` with T+3, and then no range on her open connection until T+31. She got `WARN 111680` and `MISSED paid=843776 kept=778240 cap=1000000`, so she paid for most of a map that was late. With a step of 10 seconds, paying began 9 seconds late. With one of 55, her OPEN got `ERR past`, though its deadline was 45 seconds ahead by the server's clock.

**2. Setting the clock back makes a courier on steady free wireless pay, or warns her for nothing.**
- Input: a map of 6,400,000 bytes and `--paid-speed 20000`. Ann opens a free connection with T+300 and a cap of 6,400,000, and confirms 100,000 bytes a second throughout, which is over four times what's needed. At T+15 she opens a paid one too, and the clock is set back 90 seconds.
- Right answer: `PLAN free` and `END on_time paid=0`, as with no step. The step only gives her more time, and README.md says that "a courier never pays while the ranges confirmed over free wireless have kept up twice the speed that's needed".
- What it did: `PLAN paid`, and `END on_time paid=90112 kept=90112 cap=6400000`. A step of 30 seconds cost nothing, but still told her to open a paid connection. With a cap of 0, either step gave `WARN 4966400`, which was all that was left of the map.

### For the owner to decide
These were all seen. The program's documents allow each, but each could hurt a courier.

1. **Two phones that share a token can be told that a map is done when neither has it.** README.md allows for a fleet with one token, and the ticket says that phones name deliveries after shifts. Two phones send the same OPEN for `monday`, with a map of 100,000 bytes. The first confirms 24,576 bytes and gets `ERR replaced`. The second is sent only the other 75,424, and hears `END on_time`. So does the first when it reconnects. A phone that has lost its saved bytes is in the same place. Should a fleet be told to put the phone in the name, or should OK say what the server takes the phone to have?
2. **Touching a map ends its deliveries, and leaves their names blocked.** `touch` partway, with no byte changed, gives `END changed`. The phone needs a new delivery, but `monday` with a new deadline gets `ERR terms`, and CANCEL doesn't free it. So a job that copies the same maps in again leaves those couriers with no map and no use of that shift's name. Should `changed` free the name, as a cancel does?
3. **The whole cap is spent on a map that can't arrive.** A map of 5,000,000 bytes is due at T+40, with a cap of 1,000,000 and no free wireless. The server sent `WARN 4000000` at T+3, paid anyway, and gave `MISSED paid=1000000`. Only an AMEND or a CANCEL stops that. Should it pay when the estimate says that the cap can't save the deadline?
4. **Mobile data under half of `--paid-speed` can miss a deadline that it could have met.** A map of 1,000,000 bytes is due at T+60, with a cap of 2,000,000, and paid carries 20,000 bytes a second against the default guess of 64,000. Starting at T+3 would have done. The server waited until about T+18, warned at T+20, and gave `MISSED paid=843776`. The guess is one number for all couriers, and nothing is measured until it's too late.
5. **A fleet that starts together waits while its map is read once for each connection.** 200 phones opened both connections for one 1 GB map that was already in memory. They waited 60 seconds for OK, with one of the four cores busy. A phone that came just after them with T+30 heard nothing for 59 seconds, and then `ERR past`. Also, a fleet with one token gets `ERR full` after 1,000 deliveries, even finished ones, whatever `--courier-connections` is. That's under a week of daily maps for 150 phones.
6. **A clock that's over a week fast, and is then put right, can give a cap afresh.** In a scene, Ann spent her cap of 30,000. The clock went 8 days ahead, she started another delivery with a deadline beyond that, and it went back. Her first OPEN then started from nothing and was sent 30,000 more, and its account said `paid=30000`. It takes both a very wrong clock and a far deadline, but it's the one way found past a cap.
