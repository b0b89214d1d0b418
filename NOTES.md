# Notes

## Rules that must always hold

1. Orders never exceed stock.
2. Scarce stock goes to the earliest valid claims.
3. A cancellation or a void passes stock to the earliest claims waiting, and costs no other buyer a unit or a place.
4. An unclear comment changes nobody's basket or place until the seller resolves it, and then it has its original place.
5. A comment, a payment, a void or an undo that's sent twice counts once.
6. Each buyer gets at most one order. A commit makes it for just the basket that the seller saw at that revision, even across an upgrade, and after that only the ledger changes it.
7. Only the seller and their assistants see a sale, and only the seller sets stock, resolves, commits, refunds, voids and undoes a void.
8. A cancellation takes away only what it names or, if it names nothing, what the buyer's previous request was for.
9. A repeated addition, cancellation or swap changes nothing until the seller resolves it.
10. A committed sale's comments and revision never change. Only a void or an undo changes its order lines, baskets, waiting lists and stock, and no upgrade does. They always agree with each other, unless it was committed before snapshots were stored.
11. A void or an undo never lowers an order's amount to less than its buyer has paid. A payment protects that amount, and no particular unit.
12. A ledger's entries never change, and are removed only with their sale.
13. A void is undone at most once. Its buyer gets back as many claims as it removed, in the places that they had at the commit, her earliest missing ones first. Everyone else keeps their claims, and only a later one can lose a unit to hers.
14. A buyer who raises a quantity and claims something else in the same comment loses no unit and no place, if a pause, a joining word or a word such as `mau` comes between the two, or if the comment has no `ganti`, `tukar` or `tuker`.
15. Shorthand with a sign never changes the reading of a comment that has only the plain number.
16. Until the seller resolves it, a comment that has `ini` and an item's code changes nothing but that item, and only while it's the only one on screen. One that has `satunya` or `yg satu lagi` changes nothing.

## Other rules that a user would notice

### Uploads and names

- Two comments are the same if the platform gave them the same `id`. If an id comes again with other contents, the first version stands and the upload's reply names the id.
- Buyers' names are compared without case, outer spaces or one leading `@`, and are shown that way.
- A seller can name any account as an assistant, without its consent. Her own name and a name that comes twice are skipped. Accounts can't be deleted.

### Words and shorthand

- A comment with no word such as `mau` or `batal` is ignored if it's a question, unless it has a code and a color, a size or a number. With no code either, it's ignored unless it looks like a claim, as `merah 2` does.
- Apart from README.md's crosses and arrows, emoji and hearts such as `<3` are skipped, except that ❓ is a question mark and a keycap is its number. An arrow in full-width letters, `－＞` or `＝＞`, is an arrow too. A request with `:3` or `=3` is unclear, since that may be a face or a quantity.
- Shorthand overrides the catalog's words, which override the built-in ones. A longer phrase comes before any of those, but a built-in one is unclear if it begins with a code, a color or a size, as `g jadi` does when there's an item G. Shorthand isn't expanded inside other shorthand.
- Shorthand with a sign and a number is a word of its own unless a letter or a digit touches it, its sign is doubled, or it runs on to another number, as `#2` does in `#2,5`. One such as `G-1` also applies to `G 1`, if that would otherwise have an unknown word.
- Two pieces of shorthand that differ only in case, or in a sign that's skipped, get 400, as `a-b` and `a b` do. Pieces with a number may differ by just their signs, as `G-1` and `G 1` do, but `38,5` and `38.5` are the same.
- Inside a color, a size or a piece of shorthand, `&` and a comma are the same. Shorthand for `&` alone doesn't apply to commas.
- A comment has `ini`, `satunya` or `yg satu lagi` if the buyer typed it, whatever the shorthand makes of it, or typed shorthand for it. `satu nya`, `yg 1 nya` and `yg 1 lagi` also mean "the other one".

### Numbers

- A buyer who asks for three when two are left gets those two, and waits for one.
- A quantity of 0 or over 20, or more than 10 clauses, makes a comment unclear.
- A claim for fewer than the buyer already asked for is unclear, since it may mean "only" or "more".
- A number up to 20, in digits or in words, that's also one of the item's sizes is unclear, unless it's marked, as in `size 4` or `4 pcs`.
- Joined numbers may be in words, as in `dua-tiga`, or come from shorthand, and the second may run into letters, as in `2-3pcs` or `2-3XL`. Any dash counts as a hyphen.

### Comments with several parts

- A comment counts as a whole or not at all. If one of its clauses is unclear, all of it is, and it shows just one reason.
- A verb between two things, with no comma or `dan` beside it, is unclear if it matters which one it's for, as in `batal A3 dan B1 mau C7` or `A3 merah tambah B1`.
- In a list such as `C7 hitam M dan L` or `merah dan biru A3`, a color, a size or a closing code may be meant for every part. The comment is unclear if a part would otherwise touch a variant that doesn't have it.
- A code after `dan` begins a new request, so `batal merah dan B1` cancels two things. After a comma it completes a first claim, as in `mau merah, A3`, but `batal merah, B1` and `batal semua, B1 aja` are unclear.
- An `aja` on one of a comment's claims counts for all of its claims, and one on an addition or a cancellation doesn't. Nor does an `aja` on another part count for a cancellation of one thing, so `batal A3, biru, mau B1 aja` cancels the blue.

### Follow-ups and changes of mind

- An item counts as on screen for 10 seconds after its showing ends, because viewers see the stream late. So just after a switch, a claim with no code is unclear.
- A follow-up that names no item is about the buyer's previous request. It's unclear if that request was unclear, dismissed or for several items, or if another item is now on screen. An addition of several colors or sizes of one item is for that one item. A request that gives up one item's variants altogether and asks for another, as `A3 ganti B1` does, is for the new item.
- A cancellation or a change that fits no earlier claim is unclear. So is a correction such as `B1 2 jadi 3`, unless the buyer has asked for two, or already for three.
- After a request for another item, `ganti B1 biru` changes a B1 that the buyer has. It's unclear if it would change nothing, or if it begins with a cancellation, a color, a size or a number.
- A break that only leads in to a change doesn't make it unclear. That's any straight after `ganti` or `tukar`, as in `B1 tukar sama D4`, or a single one after a word of change that opens the comment, as in `ralat, biru`. After any other break, a word such as `mau` counts as naming the item on screen.
- A swap with no `ganti` or `tukar` is unclear if a number that's more than the buyer has comes before the new thing, as in `B1 jadi 2 D4`.
- In telling a repeat, unknown words, question marks and the order of a list don't count, so `tambah B1 1` repeats `tambah B1 1?`. `batal semua` doesn't repeat `ga jadi`, nor `tambah 1` a bare `tambah`. Chatter separates two requests only if the seller resolves it with an action.
- A swap back isn't a repeat, so `A3 biru ganti merah` after `A3 merah ganti biru` is applied. So is `batal B1, mau A3` after `batal A3, mau B1`, and a list that gives the same numbers to other items.

### Resolutions

- The seller may resolve any comment, even one that was understood, and a later resolution replaces an earlier one. It may have 20 actions, each with any quantity up to 1,000,000.
- Changing the items, shorthand or showings rereads every comment, except those that the seller resolved. If a resolution's variant is removed, its comment is unclear again.
- An action may leave out a color or a size if only one variant fits, and then stays with that variant. Those that an earlier release stored go by whichever one fits now, until they're resolved again.

### The ledger

- A void's lines for one variant add up. Two voids have the same contents if they ask for the same units of the same buyer, however their lines are spelled, ordered or split. One whose `lines` is left out or null never matches one that has them. Two undos have the same contents if they name the same void.
- Who sends a payment isn't part of its contents, but an assistant who repeats the seller's refund still gets 403.
- A void's preview may have an `id`. If that's in use, it gives the first entry's `changes` or `id_conflict`, as the void would.
- A void that doesn't lower the buyer's amount, as when she only stops waiting, is allowed even if she has overpaid. So a free item may be voided from a paid order, or taken back by an undo.
- Voids may be undone in any order. A sale from before waiting lists were saved has none, so an undo there gets `no_such_void`.
