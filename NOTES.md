# Notes

## Rules that must always hold
These are in a courier's words. Phones that share a token count as one courier. Where one of the limits in README.md qualifies a rule, the rule says so.

1. I never pay for more bytes than my cap, counting retries, whatever drops or crashes. Once I've heard TERMS, nothing is charged past that cap or deadline until I amend again. *Limit:* a clock that's over a week fast, and is put right, can forget my delivery and give its first cap afresh.
2. I'm never sent a paid range while the cautious estimate says that free delivery will finish in time.
3. Paying begins at the latest safe moment: not before it, and not after it if my paid connection is open. *Limit:* nothing begins until my map has been read, which takes long when a fleet starts together.
4. I'm warned as soon as the estimate shows that free and paid together will miss my deadline, also after a restart. *Limits:* the warning waits for that reading too, and it doesn't stop my cap from being spent.
5. When I'm told that my map is done, my phone has checked every byte of it, and all are from one version. *Limit:* two phones that send the same OPEN can both be told so when each has only a part.
6. My final account leaves out no paid byte, however I amend. *Limits:* a stuck or slow connection can miss the END that gives it, and a delivery that the fast clock of rule 1 starts afresh leaves out what I paid before.
7. Nobody else can see my delivery, spend my cap, or amend or cancel it. Cancelling one of my deliveries leaves my others alone.
8. I never hold more connections than the limit, and reaching mine takes none from another courier.
9. My cap and deadline change only by my own AMEND, an older one never undoes a newer, and I keep what I've received. *Limit:* the fast clock of rule 1 can forget all three.
10. Repeating the OPEN of a delivery that has ended never starts it again or costs me anything, whatever has its name by then. *Limit:* after the fast clock of rule 1, it can.
11. A whole AMEND or CANCEL that the server has received counts the same whether or not I stay for the answer. *Limit:* behind a stuck range it can wait for up to a minute, while my other connection spends, and it's dropped if I replace its connection meanwhile.

## Other rules
Neither SPEC.md nor README.md gives these.

### The estimate
- A new delivery has no estimate for its first 3 seconds, or a tenth of the time to the deadline in force if that's less, while its free connection shows its speed. Nothing is paid or quoted, and no plan or warning is sent, in that time. Once that's over, a later deadline doesn't bring it back.
- A damaged range doesn't count as confirmed, so it doesn't keep a quiet signal alive in the last 10 seconds. For a QUOTE, those are the 10 before the deadline that it asks about.
- The estimate supposes that the phone will open a paid connection when it's told to. If it doesn't, the warning comes when that could no longer save the deadline.
- A step forward of the clock counts as time without a signal.

### What the phone is told
- A worse kind of news (`PLAN free`, `PLAN paid`, WARN and MISSED, in that order) is sent at once, behind any range that's already on its way. Better news is sent once it has lasted 10 seconds. A new connection hears how things stand, and so does the other one again if its last notice was WARN or `PLAN paid`.
- A WARN's bytes are those of the moment when it was raised. It isn't repeated when the shortfall grows.
- A changed starting time goes only to the free connection, if it has moved by 10 seconds, and at most every 10 seconds.
- MISSED is repeated if a charge from just before the deadline was still being saved. The later one is right.
- A connection that's held up behind a range while several amendments are saved hears only the last one's TERMS. The TERMS that answers a repeated or older AMEND goes to that connection alone, and no notice follows it.

### Connections
- `ERR bad` and `ERR token` come before `ERR busy`, and the other refusals after it. A connection counts from when its token is accepted until it closes or is replaced, so also while its map is being read. A newer OPEN of the same delivery and kind replaces it then too, with no OK.
- Once a delivery has ended, its connections neither replace nor are replaced. So one that's stuck behind a range counts until it closes, and hears its own END, whatever has its name by then. An OPEN that came before the ending was saved may still share that one's place. *Limit:* it misses that END if the delivery is forgotten meanwhile, and may if the phone sends another line.
- When a connection ends, the whole lines that it has received still take effect in order, receipts included, up to the first that would have closed it with an ERR. They get no answer. That's so whether the phone hung up, a range's minute ran out, the map has gone or the server is shutting down. A phone that's still sending is cut off after 8 MB.

### Ranges
- A range is sized to take a second or two.
- Just before it charges for a range, the server looks whether the paid connection has closed, or has sent a whole AMEND or CANCEL line. One that arrives after that still costs that range.
- Other bytes in a map of the same size and modification time are noticed when a range comes to them, before it's charged or sent.

### Forgetting, stopping and starting
- A delivery whose week is up can still be resumed, or asked for its account, until its courier next starts one. It's forgotten then.
- A shutdown waits about 3 seconds for the receipts of ranges that are on their way.
- A paid range that was on its way when the server stopped is written off as it starts again. It stays charged, and lowers the paid speed as a range that was lost at that moment does. If that can't be saved, the server exits with 1.
