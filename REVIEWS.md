# Reviews

## 2027-01-08, at 7b657f0

### What was tried

All of this went through the built server.

- About 250 short conversations: lists, swaps, repeats, symbols, odd sizes and codes, and follow-ups with an item on screen. Also odd buyers' names, and dates in the years 1 and 9999. These found the bugs below.
- 150 random sales, with about 6,000 payments, refunds, voids and undos, against a new model that follows each unit. Some were repeated or sent at once, with kills in between. Replies, orders, baskets, waiting lists and stock all agreed.
- A stranger and an assistant on each of a sale's routes, a commit raced against a stock cut and a resolution, kills during payments, and the three old stores in test/. No fault.
- A store that was cut short, replaced while in use, reached by a link or opened twice. Nothing was lost without a refusal or a line in the log.
- 50,000 comments with 50,000 variants and 500,000 order lines, and a ledger of 100,000 entries. No fault. The slowest request timed took 7 s.

### Bugs, worst first

Each run starts a fresh sale with A3 at 150,000 (merah with stock 2, and biru with 1), B1 at 35,000 (stock 3), D4 at 10,000 (stock 3) and S1 at 200,000 (sizes 37, 38 and 39, with 5 of each). Comments are Sari's unless another buyer is named. **Every comment here shows as `applied`, so the seller has no reason to look at it, and the commit needs no `skip_unclear`.**

**1. `yg ini` ("this one") is taken for another item that the comment names.** D4 is on screen. By itself, `mau yg ini 2` rightly claims two D4.

| Comments | Right answer, unless the last is left unclear | What it did |
|-|-|-|
| `mau B1`, `mau D4`, Dewi's `mau B1 3`, then `B1 aja, yg ini batal` ("just B1, cancel this one") | She keeps B1, and loses D4 | She loses B1 to Dewi, and is billed for D4 |
| `mau B1`, `B1 ganti yg ini 2` ("swap B1 for two of this") | Two D4, and no B1 | Two B1, and no D4 |
| `mau B1 sama yg ini 2` ("B1, and two of this") | One B1 and two D4 | Two B1, and no D4 |
| `mau B1`, `mau D4`, `batal B1 sama yg ini` ("cancel B1 and this") | She has nothing | She's billed for D4 |

The first does the opposite of what she asked. README.md says that a change of mind is left for the seller if a wrong guess could cost the buyer what they meant to keep, and `B1 aja, D4 batal` is left so.

**2. A half size or a range of sizes becomes a quantity.** `mau S1 size 38,5`, then Dewi's `mau S1 38`.

- Right: Sari asks for one of a size that isn't sold, so it's unclear, as `mau S1 size 40` is. Dewi gets a 38.
- It did: Sari's order is five of size 38, for 1,000,000, and Dewi waits.
- `size 38.5` also claims five, and so does `ganti 38,5` after `mau S1 38`. For an item K1 in sizes 2, 4, 6 and 8, `mau K1 uk 6-7` claims seven of size 6.

**3. A numbered list's numbers become quantities.** One comment of four lines, `"mau\n1. A3 merah\n2. D4\n3. B1"`, then Dewi's `mau B1`.

- Right: one of each, for 195,000, or else unclear. The numbers only count the lines. Dewi gets a B1.
- It did: Sari's order is one A3, two D4 and all three B1, for 275,000, and Dewi waits.
- The same goes for `1)`, `2)` and `3)`.

**4. Saying what's left after a cancellation orders it again.** `mau B1 2`, `mau A3 merah`, `batal A3, jadi B1 2 aja` ("cancel A3, so just the two B1"), then Dewi's `mau B1`.

- Right: two B1, as `batal A3, jadi ambil B1 2 aja` gives, or else unclear. She says "just two". Dewi gets the third.
- It did: Sari is down for four B1. Her order has all three, she waits for another, and Dewi waits behind her.
- Holding one merah and one biru of A3, `batal merah, jadi biru 1 aja` leaves her down for two biru.

**5. A buyer's name, as an order shows it, can pay or void someone else.** This needs a doubled `@` in the upload, so it should be rare. `sari` writes `mau A3 biru`, `@@sari` writes `mau B1`, and the sale is committed. The orders are for `sari` and `@sari`. Send a payment of 35,000, or in another run a void, with `"buyer": "@sari"`.

- Right: the name on an order reaches that order, or the two are one buyer from the start. NOTES.md says that names are shown without a leading `@`.
- It did: both got 201, and went to `sari`. She was credited with the payment, or lost her biru, and the order of `@sari` was untouched. With no `sari` in the sale, the payment gets `no_order`.
- A name of 50 `İ` is accepted too, but a payment with the name that its order shows gets 400.

### For the owner to decide

These follow README.md or NOTES.md, but could hurt someone. Each was seen.

1. **An undo can take the very unit that a buyer paid for,** since only her order's amount is protected. Sari has the biru and Dewi both merah, and Rina waits for one of each. v1 voids Sari, and Rina pays 150,000 for the biru, her only line. Undoing v1 gets `cannot_undo`. Then v2 voids Dewi, and Rina gains a merah. The same undo now gets 201: Rina loses the biru, and shows as `paid` for the merah. The biru may have been shipped by then. Rule 15 in NOTES.md promises more than this, and its open question describes it. Which is meant?
2. **A short change of mind in words that aren't built in is `ignored`,** so it never reaches the list of unclear comments. After `mau B1`, each of `ga usah kak`, `ga jdi`, `hapus kak` and `cancle` leaves her billed for it. `kurangi 1` and `lagi 1` are ignored too. So `mau B1 2`, `tmbh 1`, `ga jadi` cancels both of her B1. Should these be unclear?
3. **A cancellation with `aja` can still take what she meant to keep.** Holding B1 and then A3, `batal! B1 aja`, `ga jadi deh kak 🙏 B1 aja` and `batal semua B1 aja` each cancel B1 and keep A3. README.md gives this limit for `!`. Should an emoji be a pause?
4. **A question with a word such as `jadi` lets a repeat count again.** `mau B1`, `tambah B1 1`, `jadi berapa kak?` ("so how much?"), `tambah B1 1` gives three. `mau B1 3`, `batal B1 1`, `udah dibatalin?`, `batal B1 1` leaves one. Only the question is unclear. `tambah B1 1` after `tambah 1` counts again too, as README.md says.
5. **Other signs of "no", and bare mentions, order the item.** `B1 ✗`, `B1 ⛔`, `B1 👎` and `makasih kak B1 nya` ("thanks for the B1") each claim B1.
6. **Some catalogs give a comment two readings, and one is applied.** With sizes XL, 2XL and 3XL, `mau E5 3-XL` claims three XL. With an item X2, `mau B1 x2` claims one B1 and one X2.
