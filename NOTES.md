# Notes

## Open questions

- Does a buyer who repeats a claim want more? Viewers repeat themselves to be noticed, so a claim gives the total that they want. Only `tambah` or `1 lagi` adds to it.
- Does a buyer who asks for three want the two that are left? We assume so: they get two, and wait for one.
- Who is first when two comments have the same time? The one that was uploaded first, since a log lists comments in order.
- What makes two comments the same? The `id` that the platform gave them. If an id comes again with other contents, the first version stands and the upload's reply names the id.

## Rules that must always hold

1. Orders never exceed stock.
2. Scarce stock goes to the earliest valid claims.
3. A cancellation passes the stock to the next buyer waiting, and costs nobody else anything.
4. An unclear comment keeps its original place once it's resolved.
5. A comment that's uploaded twice counts once.
6. Each buyer gets one order, for the basket that the seller saw, and it never changes afterward.
7. Only the seller and their assistants see a sale, and only the seller sets stock, resolves and commits.
