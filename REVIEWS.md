# Reviews

## 2027-01-09, at 37ce313
One small bug, and six gaps for the owner. Nothing that was tried broke a cap, left a paid byte out of an account, mixed two maps or reached another courier's delivery. T is the second in which a case starts.

### What was tried
- On the built server: cancelling, reusing the name and repeating the OPEN, also across `kill -9`; 1,000 cancels with a limit of 2 connections; up to 8,000 QUOTEs ahead of a CANCEL; lines split in two after long silences; hang-ups and half-closes; the largest deadline, cap and amendment number.
- 300 random rides on throttled links, with lost signals and cancels, half of them through four kills. Each was checked for its cap, its account, its bytes and its warning.
- Maps that were empty, 64 GB, links, pipes, folders or full of protocol lines, and ones that were cut short or swapped partway. `--data` as other spellings of `--maps`.
- One courier flooding 60 connections with QUOTE or AMEND. Another's 20 MB map took 2 s, against 0.1 s.
- In scenes that aren't committed: a clock moved on by 8 days and by a year, and connections that are stuck in a write.

### Bug
**1. Cancelling a delivery that's over a week old can leave its other connection with no account.** Seen in a scene, with a map of 900,000 bytes.
- Input: Ann opens `monday` with T+50 and a cap of 0, and hangs up after OK. Eight days later she opens both connections on those terms. On the free one she confirms five ranges and doesn't yet read the sixth. A second later she sends `CANCEL` on the paid one, hears END, and starts a new `monday`. Then she reads the free one.
- Right answer: the range, and then `END cancelled paid=0 kept=0 cap=0`. The ticket says that both connections hear it, and NOTES.md that a stuck one "hears its own END, whatever has its name by then".
- What it did: the range, and then `ERR replaced`. Repeating that OPEN gets `ERR terms`. The harm is small, since the paid connection had the account.

### For the owner to decide
These were all seen. The program's documents allow each, but each could hurt a courier.

1. **A finished delivery can block its name for good.** Ann finishes `monday`. A year later, and after a restart, a new `monday` still gets `ERR terms`, and CANCEL doesn't free a finished delivery's name. It comes free only when she starts a delivery under another name. The ticket says that phones name deliveries after shifts, so one that has used all of its names is locked out. Should an old delivery give way to a new one of the same name?
2. **A signal that's lost in the last 10 seconds can make a map late by a few bytes, with money left and no useful warning.** A map of 600,000 bytes is due at T+40, with a cap of 1,200,000. Free carries 10,000 bytes a second and paid 300,000, and each range takes 0.1 s more. Free stops at T+32. The server sent 76 paid ranges, warned only at the deadline, and gave `MISSED paid=313241` with 39 bytes missing. It does the same if the free connection closes. With the signal lost at T+25, it sent `WARN 78` a tenth of a second before `END on_time`. Should it stop counting on free wireless inside the 10-second margin?
3. **A CANCEL is lost if the phone hangs up without waiting for END.** Ann has a paid connection open with T+14, a cap of 100,000 and `--paid-speed 1000000`. On a free one she sends OPEN and CANCEL in one write, and closes at once. Nothing is cancelled, and the paid connection goes on to `END on_time paid=100000`. On loopback that CANCEL was lost 10 times in 10, and once in 10 on a paid connection. An AMEND is lost in the same way, and so is a CANCEL behind a range that she has stopped reading. Should a line that has arrived be heeded after a write fails?
4. **A cancelled delivery can't be asked for again on the same terms** (open in NOTES.md). After cancelling by mistake, the same name, map, deadline and cap get `END cancelled`, and no map. A phone that takes its deadline from the shift and its cap from a setting would send just that.
5. **1,000 cancels shut a courier out** (open in NOTES.md). Every new delivery then gets `ERR full`, also after a restart, until a week after those deadlines. With deadlines far ahead that's for good, and nothing clears them. A fleet that shares a token shares this.
6. **A slow phone can lose the END on its other connection.** Ann cancels on paid while reading a free range of 256 KB at 40 KB a second. Three seconds later she sends CANCEL on the free one too, and it's reset before the END. If she stays silent, the END arrives. This is the server library's way of closing, and repeating the OPEN gets the account.
