# Notes

## Open questions
SPEC.md leaves these open. Each says what the server does for now.

- **What is a paid byte?** Each byte of the map that's assigned to a paid connection, every time that it's assigned, whether or not it arrives. The protocol's own lines (about 50 bytes a range) and TCP's headers and retransmissions aren't counted: the server can't see the latter, and a warning has to get through even when the cap is spent. A carrier's bill will be a few percent higher.
- **Is the cap in money or in bytes?** In bytes, for one delivery. The phone knows its tariff, and the server doesn't.
- **Should it still pay once it has warned?** It does, within the cap, since the estimate is cautious and the map may yet arrive. A courier who'd rather not pay closes the paid connection.
- **What happens after the deadline?** Paying stops, and free delivery goes on.
- **May a courier change the deadline or the cap?** No. Other terms need a new delivery, which starts from nothing.

## Rules that must always hold
1. I never pay for more bytes than my cap, counting retries, whatever drops or crashes.
2. I'm never sent a paid range while the cautious estimate says that free delivery will finish in time.
3. Paying begins at the latest safe moment: not before it, and not after it if my paid connection is open.
4. I'm warned as soon as the estimate shows that free and paid together will miss my deadline.
5. When I'm told that my map is done, my phone has checked every byte of it, and all are from one version.
6. My final account leaves out no paid byte.
7. Nobody else can see my delivery or spend my cap.
