# Reviews

Bugs 1 and 2 of the first review, and 1, 2, 3 and 6 of the second, have been fixed since. README.md lists the misreadings that remain.

## 2027-01-08, at 7b657f0

### What was tried

All of this went through the built server.

- About 250 short conversations: lists, swaps, repeats, symbols, odd sizes and codes, and follow-ups with an item on screen. Also odd buyers' names, and dates in the years 1 and 9999. These found the bugs below.
- 150 random sales, with about 6,000 payments, refunds, voids and undos, against a new model that follows each unit. Some were repeated or sent at once, with kills in between. Replies, orders, baskets, waiting lists and stock all agreed.
- A stranger and an assistant on each of a sale's routes, a commit raced against a stock cut and a resolution, kills during payments, and the three old stores in test/. No fault.
- A store that was cut short, replaced while in use, reached by a link or opened twice. Nothing was lost without a refusal or a line in the log.
- 50,000 comments with 50,000 variants and 500,000 order lines, and a ledger of 100,000 entries. No fault. The slowest request timed took 7 s.

### Bugs, worst first

Each run starts a fresh sale with A3 at 150,000 (merah with stock 2, and biru with 1), B1 at 35,000 (stock 3), D4 at 10,000 (stock 3) and S1 at 200,000 (sizes 37, 38 and 39, with 5 of each). Comments are Sari's unless another buyer is named. **Every comment here shows as `applied`, so the seller has no reason to look at it, and the commit needs no `skip_unclear`.**

**1. `yg ini` ("this one") is taken for another item that the comment names.** D4 is on screen. By itself, `mau yg ini 2` rightly claims two D4.

| Comments | Right answer, unless the last is left unclear | What it did |
|-|-|-|
| `mau B1`, `mau D4`, Dewi's `mau B1 3`, then `B1 aja, yg ini batal` ("just B1, cancel this one") | She keeps B1, and loses D4 | She loses B1 to Dewi, and is billed for D4 |
| `mau B1`, `B1 ganti yg ini 2` ("swap B1 for two of this") | Two D4, and no B1 | Two B1, and no D4 |
| `mau B1 sama yg ini 2` ("B1, and two of this") | One B1 and two D4 | Two B1, and no D4 |
| `mau B1`, `mau D4`, `batal B1 sama yg ini` ("cancel B1 and this") | She has nothing | She's billed for D4 |

The first does the opposite of what she asked. README.md says that a change of mind is left for the seller if a wrong guess could cost the buyer what they meant to keep, and `B1 aja, D4 batal` is left so.

**2. A half size or a range of sizes becomes a quantity.** `mau S1 size 38,5`, then Dewi's `mau S1 38`.

- Right: Sari asks for one of a size that isn't sold, so it's unclear, as `mau S1 size 40` is. Dewi gets a 38.
- It did: Sari's order is five of size 38, for 1,000,000, and Dewi waits.
- `size 38.5` also claims five, and so does `ganti 38,5` after `mau S1 38`. For an item K1 in sizes 2, 4, 6 and 8, `mau K1 uk 6-7` claims seven of size 6.

**3. A numbered list's numbers become quantities.** One comment of four lines, `"mau\n1. A3 merah\n2. D4\n3. B1"`, then Dewi's `mau B1`.

- Right: one of each, for 195,000, or else unclear. The numbers only count the lines. Dewi gets a B1.
- It did: Sari's order is one A3, two D4 and all three B1, for 275,000, and Dewi waits.
- The same goes for `1)`, `2)` and `3)`.

**4. Saying what's left after a cancellation orders it again.** `mau B1 2`, `mau A3 merah`, `batal A3, jadi B1 2 aja` ("cancel A3, so just the two B1"), then Dewi's `mau B1`.

- Right: two B1, as `batal A3, jadi ambil B1 2 aja` gives, or else unclear. She says "just two". Dewi gets the third.
- It did: Sari is down for four B1. Her order has all three, she waits for another, and Dewi waits behind her.
- Holding one merah and one biru of A3, `batal merah, jadi biru 1 aja` leaves her down for two biru.

**5. A buyer's name, as an order shows it, can pay or void someone else.** This needs a doubled `@` in the upload, so it should be rare. `sari` writes `mau A3 biru`, `@@sari` writes `mau B1`, and the sale is committed. The orders are for `sari` and `@sari`. Send a payment of 35,000, or in another run a void, with `"buyer": "@sari"`.

- Right: the name on an order reaches that order, or the two are one buyer from the start. NOTES.md says that names are shown without a leading `@`.
- It did: both got 201, and went to `sari`. She was credited with the payment, or lost her biru, and the order of `@sari` was untouched. With no `sari` in the sale, the payment gets `no_order`.
- A name of 50 `İ` is accepted too, but a payment with the name that its order shows gets 400.

### For the owner to decide

These follow README.md or NOTES.md, but could hurt someone. Each was seen.

1. **An undo can take the very unit that a buyer paid for,** since only her order's amount is protected. Sari has the biru and Dewi both merah, and Rina waits for one of each. v1 voids Sari, and Rina pays 150,000 for the biru, her only line. Undoing v1 gets `cannot_undo`. Then v2 voids Dewi, and Rina gains a merah. The same undo now gets 201: Rina loses the biru, and shows as `paid` for the merah. The biru may have been shipped by then. Rule 15 in NOTES.md promises more than this, and its open question describes it. Which is meant?
2. **A short change of mind in words that aren't built in is `ignored`,** so it never reaches the list of unclear comments. After `mau B1`, each of `ga usah kak`, `ga jdi`, `hapus kak` and `cancle` leaves her billed for it. `kurangi 1` and `lagi 1` are ignored too. So `mau B1 2`, `tmbh 1`, `ga jadi` cancels both of her B1. Should these be unclear?
3. **A cancellation with `aja` can still take what she meant to keep.** Holding B1 and then A3, `batal! B1 aja`, `ga jadi deh kak 🙏 B1 aja` and `batal semua B1 aja` each cancel B1 and keep A3. README.md gives this limit for `!`. Should an emoji be a pause?
4. **A question with a word such as `jadi` lets a repeat count again.** `mau B1`, `tambah B1 1`, `jadi berapa kak?` ("so how much?"), `tambah B1 1` gives three. `mau B1 3`, `batal B1 1`, `udah dibatalin?`, `batal B1 1` leaves one. Only the question is unclear. `tambah B1 1` after `tambah 1` counts again too, as README.md says.
5. **Other signs of "no", and bare mentions, order the item.** `B1 ✗`, `B1 ⛔`, `B1 👎` and `makasih kak B1 nya` ("thanks for the B1") each claim B1.
6. **Some catalogs give a comment two readings, and one is applied.** With sizes XL, 2XL and 3XL, `mau E5 3-XL` claims three XL. With an item X2, `mau B1 x2` claims one B1 and one X2.

## 2027-01-08, a second review, at 2cd8a0f

### What was tried

All of this went through the built server. The code hasn't changed since the review above, so its bugs still stand, and voids, undos and damaged stores weren't tried again.

- About 100 short conversations: the seller's shorthand, a correction beside another request, swaps that are taken back, slips of the tongue, and numbers that aren't quantities. These found the bugs below.
- Times in several zones and forms, ids that differ only by a NUL or an accent's encoding, and a kill after uploading them. Also extreme offsets, misspelled fields, and amounts such as `35.000`. No fault.
- Retries with an `Idempotency-Key`, including from a removed assistant and for a deleted sale, overlapping uploads at once, resolutions at once, and a catalog that's reordered after a resolution. Nothing was lost, counted twice or shown to an outsider.
- Six sales of 50,000 comments, mostly of random words. Nothing panicked, and each view's first 1,000 rows were the same after the commit.
- About 5 MB of emoji, of a ligature, and of shorthand for eight words, each with 1,000 showings. The slowest request timed took 5 s.

### Bugs, worst first

Each run starts a fresh sale with A3 at 150,000 (merah with stock 2, and biru with 1), and B1 at 35,000, B2 at 40,000 and D4 at 10,000 (stock 3 each). Comments are Sari's unless another buyer is named. **In each wrong run no comment is unclear, so the seller isn't warned, and the commit needs no `skip_unclear`.**

**1. A correction and a new claim in one comment are read as a swap.** She asks for more of what she has, and loses all of it.

| Comments | Right answer, unless the last is left unclear | What it did |
|-|-|-|
| `mau B1`, Dewi's `mau B1 3`, then `B1 jadi 2, mau D4` ("make B1 two, and I want D4") | She keeps her B1, waits for another, and has one D4 | She loses her B1 to Dewi, and is billed for two D4 |
| `mau A3 merah`, Dewi's `mau A3 merah 2`, then `merah jadi 2, sama yg biru` ("make the red two, and the blue one") | She keeps her merah, waits for another, and has one biru | She loses her merah to Dewi, and is down for two biru |
| `mau B1`, `B1 jadi ya kak, mau D4 2` ("B1 is confirmed, and I want two D4") | One B1 and two D4 | Two D4, and no B1 |

A new line or a full stop does the same as the comma. Sent as two comments, `B1 jadi 2` and `mau D4` are read rightly. README.md says that a change of mind is left for the seller if a wrong guess could cost the buyer what they meant to keep.

**2. Shorthand with a sign, such as `#2` or `-1`, also replaces the plain number in everyone's comments.** The seller sets `#1` to mean `B1` and `#2` to mean `B2`, and gets 200. Sari writes `mau D4 2`, and Dewi `mau B2 3`.

- Right: Sari has two D4, and Dewi three B2, since nobody wrote `#2`. Or else the shorthand is refused.
- It did: Sari's order is one D4 and one B2, for 50,000, and Dewi waits for that B2. `GET /setup` still shows the word as `#2`.
- With `-1` meaning `batal 1`, take `mau B1`, Dewi's `mau B1 3`, and then `B1 1`, which only repeats her claim. It cancels her B1, which goes to Dewi.

**3. The shorthand `+1` is accepted but never used, and the claim is dropped.** The seller sets `+1` to mean `mau 1`, and gets 200. With D4 on screen, Sari writes `+1`, and then Dewi `mau D4 3`.

- Right: Sari has one D4, and Dewi has two and waits for one, as happens when the word is `up`. NOTES.md says that shorthand overrides the built-in words. Or else the shorthand is refused.
- It did: Sari's comment is `ignored`, she has no order, and Dewi gets all three.
- With `+1` meaning `tambah 1`, or `+` meaning `tambah`, a `+1` or a `+2` after `mau D4` is ignored too.

**4. Calling off a change applies it.** `mau B1`, `ganti 3`, `ga jadi ganti 3` ("I'm not changing to three after all"), then Dewi's `mau B1`.

- Right: unclear, as a bare `ga jadi` is there, or else Sari is back to one B1 and Dewi gets one.
- It did: Sari is billed for all three, and Dewi waits.
- `mau A3 merah`, `ganti biru`, and then `ga jadi ganti biru` or `batal ganti biru` leaves her billed for the biru, with no merah. Those words can also mean "cancel that, and change to blue", but she already has the blue.

**5. A slip that's corrected with `eh` ("oops") orders both things.** `mau A3 merah eh biru` ("A3 in red, oops, blue"), then Dewi's `mau A3 biru`.

- Right: Sari has just the biru, for 150,000, or else it's unclear.
- It did: she's billed 300,000, for a merah and a biru.
- `mau B1, eh maaf B2` ("B1, oops sorry, B2") orders both too.

**6. `yg satunya` ("the other one") is read as "one of the same".** `mau B1`, `mau D4`, Dewi's `mau D4 3`, then `batal yg satunya` ("cancel the other one").

- Right: unclear, or else she gives up B1 and keeps D4.
- It did: she loses D4 to Dewi, and is billed for B1.
- After `mau A3 merah 2`, `ganti yg satunya` ("change to the other one") leaves her one merah and no biru. After `mau A3 merah`, `tambah yg satunya` adds a second merah.

**7. A list's total, or a code's number, becomes a quantity.** This is akin to bug 3 of the review above. `ambil 3 ya kak: B1, B2, D4` ("I'll take three: B1, B2, D4"), then Dewi's `mau B1`.

- Right: one of each, for 85,000, or else unclear. Dewi gets a B1.
- It did: Sari's order has five units, with all three B1, for 155,000, and Dewi waits.
- `mau 2, B1 dan D4` orders three units, though `mau 2, A3 merah dan biru` is unclear. With D4 on screen, `mau kode 4` ("I want code 4") claims four D4.

### For the owner to decide

These follow README.md or NOTES.md, or could be meant, but could hurt someone. Each was seen.

1. **A resolution is refused if anything else is saved while it's being worked out,** even with no `revision`. With 45,000 comments and five uploads of chatter a second, all 20 tries got `sale_changed`. With one upload a second, 6 of 20 did. Of 40 resolutions of different comments, sent four at a time, 29 did. Should the seller be able to resolve during a busy stream?
2. **`jadi ambil` ("I'll take … after all") is always a new claim.** After `mau A3 merah`, `jadi ambil A3 biru` bills her for both, while `jd ambil A3 biru` and `jadinya ambil A3 biru` swap. After `mau B1`, with D4 on screen, `jadi ambil 2` claims two D4, while `jadi 2` is unclear. Should these be unclear?
3. **A correction sets her total, even where she may mean only her last request.** `mau B1 2`, `tambah 2`, `eh maksudnya 1` ("oops, I meant one") leaves one B1, where she may want three. `mau D4 2`, `mau B1`, `ganti D4 1` keeps B1, and cuts D4 to one.
4. **A follow-up goes by her last request, whatever else she has said.** `mau B1`, `D4 berapa?`, `ga jadi deh` cancels B1, though she may be turning down D4. With D4 on screen, `B1 ready?` and then `mau 2` claims two D4. Holding two items in merah, `batal semua yg merah` ("cancel all the red ones") cancels only the later one.
5. **Ordinary words can name a second item.** With shorthand `jilbab` for B1, `mau jilbab B2` claims both. With an item in biru and in navy, `biru navy` ("navy blue") claims both. With items G and Y, `g mau` ("don't want") claims G, and `mau B1 y` claims Y too. With an item B12, `mau B12️⃣`, which is B1 and a keycap 2, claims B12.
6. **Shorthand that means a cross or an arrow is just skipped.** With `no` meaning ❌, `B1 no` claims B1. With `to` meaning `->`, `B1 to D4` claims both. Should it count as that sign, or be refused?
