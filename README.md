# Live Sale Comment Orders

This is an HTTP service that turns the comments on a live sale into orders.

An Indonesian seller shows clothes on a live stream, and viewers claim them with comments such as `mau A3 merah 2`. That means "want A3, red, 2", where A3 is an item's code. An assistant uploads the comments, and the service reads them in order. It gives each buyer a basket, and when the stock runs out, later buyers join a waiting list. If it can't be sure what a comment means, it marks it as unclear and leaves it for the seller. When she is happy with the baskets, she commits the sale, which makes one order for each buyer. After that, a ledger records who has paid.

## Running a sale

Build the server and start it. It listens on `HOST` and `PORT` (127.0.0.1:8080), and keeps its data in the folder `DATA` (data/).

```sh
stet build && tmp/main
```

The steps below go in a second shell, one after another, and need `curl` and `python3`.

**1. Sign up, and open a sale.** If Ayu already has an account, use `/login` in place of `/join`.

```sh
field() { python3 -c "import json, sys; print(json.load(sys.stdin)['$1'])"; }
token=$(curl -s 127.0.0.1:8080/join -d 'name=ayu&password=a+long+password' | field token)
api() {
  curl -s -X "$1" "127.0.0.1:8080$2" -w '\n' -d "$3" \
    -H "Authorization: Bearer $token" -H 'Content-Type: application/json'
}

sale=/sales/$(api POST /sales '{"title": "Thursday live"}' | field id)
```

**2. Say what is on sale, what your shorthand means, and when each item was on screen.** This dress costs 150,000 rupiah. There are two in red, and one in `biru` (blue). Viewers may write `mrh` for red.

```sh
api PUT $sale/items '{"items": [{"code": "A3", "name": "Dress", "price": 150000,
  "variants": [{"color": "merah", "stock": 2}, {"color": "biru", "stock": 1}]}]}'
api PUT $sale/shorthand '{"shorthand": [{"word": "mrh", "means": "merah"}]}'
api PUT $sale/showings '{"showings": [{"item": "A3", "from": "2027-01-07T19:00:00+07:00"}]}'
```

**3. Upload the comments, and look at the unclear ones.** Dewi asks for two red ones of the item on screen, and gets both for now. Sari asks for `yg cabe` (the chili one), which the service doesn't understand.

```sh
api POST $sale/comments '{"comments": [
  {"id": "1", "buyer": "sari", "at": "2027-01-07T19:00:20+07:00", "text": "mau yg cabe"},
  {"id": "2", "buyer": "dewi", "at": "2027-01-07T19:00:25+07:00", "text": "mau mrh 2"}]}'
api GET "$sale/comments?status=unclear"
```

**4. Resolve each unclear comment by saying what it meant.** Sari meant red, and she was first. The reply shows that she gains one, and that Dewi now waits for one.

```sh
api POST $sale/resolutions '{"comment": "1",
  "actions": [{"do": "add", "item": "A3", "color": "merah", "quantity": 1}]}'
```

**5. Check the baskets, and commit.** A few kinds of comment are [misread with no warning](#misreadings-to-look-for), so look before you commit. The sale's `revision` is a number that goes up whenever the baskets could change, and the commit is refused if it's no longer the one that you saw.

```sh
baskets=$(api GET $sale/baskets); echo "$baskets"
api POST $sale/commit "{\"revision\": $(echo "$baskets" | field revision)}"
```

**6. Record the payments, and void what isn't paid for.** A void takes a buyer's units away and passes them to those who are waiting, and you can undo it. Dewi pays for her dress and Sari doesn't, so Sari's goes to Dewi too. Dewi's order ends at 300,000, with 150,000 still due.

```sh
api POST $sale/payments '{"id": "p1", "buyer": "dewi", "amount": 150000}'
api POST $sale/voids '{"id": "v1", "buyer": "sari"}'
api GET $sale/orders
```

## What is proved, and what is only tested

A proof covers every input, while a test tries only some. `stet prove` checks the proofs, and `stet test --scripts` runs the tests. **Nothing proves that a comment is read as its buyer meant it.** The proofs start from whatever it was read as.

These things are proved:

- **The stock goes to the earliest claims.** Nobody waits while a later claim has a unit, or while any is left. A commit's orders never exceed the stock, and they have just what the baskets give each buyer.
- **An unclear comment changes nobody's claims.** Once the seller resolves it, it counts in its original place, as long as what she named is still on sale.
- **A cancellation takes just what it was read as asking for.** When the stock is shared out without the canceled claims, no other claim gets less, and what was freed goes first to the earliest claim waiting.
- **An upload never stores a second comment under an id,** and a stored comment is never altered.
- **Working out a void costs no other buyer a unit or a place.** Working out an undo gives its buyer her old places back, and leaves everyone else's claims where they were.
- **After the commit, an order changes only with a new ledger entry,** and no entry is ever altered.
- **Only the seller sets stock, resolves, commits, refunds, voids and undoes.** The check that guards a sale lets in only her and her assistants.

A few more rules are checked on every call, and a request that would break one is refused. The orders have to fit the stock after a void or an undo, and neither may lower an order's amount below what its buyer has paid.

These things are only tested:

- Reading a comment is only tested. That takes in its words, its shorthand, the item on screen, whether it's a repeat, and most reasons for calling it unclear.
- So is the routes' own work of loading a sale, passing it to the proved code and making the reply.
- So are adding up payments, an order's status, and telling whether a payment, a void or an undo has been sent before.
- So are crashes, retries, requests that arrive together, and opening an earlier release's data.

The rest of this page is for reference, and its [last section](#the-proofs-and-tests-in-detail) says exactly where each proof stops.

## Routes

`POST /join` and `POST /login` take a `name` and a `password`, and return a bearer token, which `POST /logout` ends. `POST /sales` opens a sale with you as its seller, and `GET /sales` lists those that you sell or assist at. The rest are under `/sales/:id`:

| Route | Who | What |
|-|-|-|
| `GET` | both | The sale, with its `revision` |
| `DELETE` | seller | Removes it, with its comments, orders and ledger, even after the commit |
| `PUT /assistants` | seller | `names`, the accounts that may help |
| `PUT /items` | seller | `items`, priced in rupiah. A variant is one color and size of an item. It has `stock`, and may have a `color` and a `size` |
| `PUT /shorthand` | both | `shorthand`. An empty `means` has a word skipped |
| `PUT /showings` | both | `showings`. One with no `until` lasts until the next begins |
| `GET /setup` | both | Those three lists. Each PUT replaces its whole list |
| `POST /comments` | both | `comments`, in any order. Returns `added`, `duplicates` and `conflicts` |
| `GET /comments` | both | How each was read. `?status=` is `applied`, `ignored` or `unclear` |
| `GET /baskets`, `/waiting`, `/stock` | both | The draft, or the commit as voids and undos have changed it, by buyer, by waiting list and by variant |
| `POST /resolutions` | seller | A `comment`'s id and the `actions` that it meant, which `add`, `remove` or `set` a quantity. With none, it's dismissed. Returns the `changes` for every buyer affected. A `revision` is optional |
| `POST /resolutions/preview` | seller | The same, without saving. Neither works after the commit |
| `POST /commit` | seller | Makes the orders and closes the sale. It needs the `revision` that you reviewed, and `"skip_unclear": true` if any comment is still unclear |
| `GET /orders` | both | The orders, each with its `amount`, `paid`, `due` and `status`. `?status=` filters them |
| `POST /payments` | both | An `id`, a `buyer` and an `amount` in rupiah. A negative one is a refund, for the seller alone |
| `POST /voids` | seller | An `id` and a `buyer`. It removes all that she has or waits for, or just the `lines`, each with an `item`, a `quantity` and any `color` and `size` |
| `POST /voids/preview` | seller | The same `changes` or refusal, without saving. It needs no `id` |
| `POST /undos` | seller | An `id` of its own, and `void`, the id of the void to undo |
| `GET /ledger` | both | Payments, voids and undos, oldest first. Each has its `id`, `kind`, `buyer`, `at` and `by`, and its `amount` or `changes`. An undo also has its `void` |

Lists take `offset` and `limit` (100, and at most 1,000), and return `total` and `results`. An error has an `error` code and a `message`. The codes for 409 include `sale_changed` (look again and retry), `unclear_comments`, `sale_committed` and `sale_full`.

A seller may have 1,000 sales. A sale may have 20 assistants, 500 items of 100 variants, 1,000 pieces of shorthand, 1,000 showings, and 50,000 comments with 5 MB of text. An upload may have 5,000 comments, each of up to 2,000 bytes. A catalog or an upload may be 8 MB of JSON. Every view of an open sale replays the log, which takes a second or two at those limits, or several if most of the text is shorthand.

There are two known snags:

- A name that's uploaded as `@@sari` shows as `@sari`, and a payment or a void with that name reaches `sari`.
- A resolution can get `sale_changed` during a busy stream, even with no `revision`, if anything else changes the sale while it's being worked out.

## Payments, voids and undos

An order is `unpaid` if something is due, and `overpaid` if `due` is negative. Otherwise it's `paid`, or `void` if it has no lines. A buyer who is only waiting has no order until a void or an undo gives her a unit. An emptied order stays listed, and can still take a payment.

A void removes a buyer's latest units first, so those that she waits for go before those that she has. Freed units go down the waiting list, and join the gainer's order, or start it, at the committed price. Any that nobody waits for are left in stock. Comments that were unclear at the commit stay out, and the revision doesn't change.

An undo gives the buyer back her claims on as many units of each variant as its void removed. They return to the places that they had at the commit, her earliest missing ones first, and the stock goes down the queue again. So later claims that gained those units lose them, and wait in their old places, unless they've been paid for, which refuses the whole undo. That goes by each order's amount, as `cannot_undo` says below. What anyone has paid stays as it is. So does the void's entry, and voiding her again takes a new id.

Recording a payment, a void or an undo returns 201 and its entry. The same `id` and contents again returns 200 and the first entry. A refused request changes nothing, and leaves its id free.

| 409 | When |
|-|-|
| `sale_open` | The sale hasn't been committed |
| `id_conflict` | One of the sale's entries has that id, and other contents |
| `no_order` | A payment's buyer has no order |
| `refund_too_large` | A refund is for more than she has paid |
| `no_such_claim` | A void would remove nothing, or more than she has and waits for |
| `already_paid` | A void would lower her amount to less than she has paid. Refund her first |
| `no_waiting_lists` | A void's sale was committed before waiting lists were saved |
| `no_such_void` | An undo's `void` isn't one of the sale's voids |
| `cannot_undo` | The void has already been undone, or undoing it would lower another buyer's amount to less than she has paid, until she's refunded. The message says which |
| `sale_full` | The ledger has 100,000 entries |

An id has 1 to 100 bytes. An amount isn't 0, and is up to 10,000,000,000 either way. `lines` has 1 to 20 lines, each of 1 to 1,000,000 units. A page of the ledger with about two million `changes` gets 507, and needs a smaller `limit`.

## What comments mean

| Comment | In English | Effect |
|-|-|-|
| `mau A3 merah 2`, `A3 merah 2 biru 1` | Want A3, red, 2. A3, red 2, blue 1 | Claims that many in all. Viewers repeat themselves to be noticed, so repeating it changes nothing |
| `mau merah` | Want red | Claims one of the item on screen |
| `tambah 1`, `A3 merah 1 lagi` | Add 1. A3, red, 1 more | Adds units, at the back of the queue |
| `ralat 1`, `A3 merah jadi 3` | Correction: 1. A3 red becomes 3 | Corrects the quantity. The units that remain keep their place |
| `ganti biru`, `A3 ganti B1` | Change to blue. Change A3 to B1 | Swaps: gives up one claim, and joins the back of the other queue |
| `ga jadi` | Never mind | Cancels the last request |
| `batal A3`, `batal A3 merah 1`, `batal semua` | Cancel A3. Cancel one red A3. Cancel all | Cancels an item, some units or everything |
| `halo kak`, `A3 berapa?` | Hello, sis. How much is A3? | Is ignored |
| `mau yg cabe`, `mau A3` with no color | Want the chili one. Want A3 | Is unclear, with a reason, and left for the seller |

Comments count in order of time. Of two with the same time, the one that was uploaded first is first.

### The fine points of wording

A change of mind is left for the seller if a wrong guess could cost the buyer what they meant to keep. Shorthand that stands for any of the words below counts as that word.

**Canceling several things.** One word of canceling covers several items, colors or sizes only if `dan` (and), `sama` (with), `&` or `+` joins each to the one before, and the comment has no `aja` or `saja` (both mean "just"). So `batal A3 dan B1` cancels both, while `batal A3, B1 aja` and `batal A3 B1` are unclear. Parts that each have their own word need no joining, as in `batal A3, batal B1` or `batal A3, mau B1`.

**Canceling with `aja`.** A cancellation with `aja` or `saja` is unclear if a pause, such as a comma or a full stop, or a joining word comes between any two of the item, color, size, number and `semua` that it names. So `batal A3, biru aja`, `batal semua, biru aja` and `batal B1, 1 aja` are unclear. It takes both the word and the break: `batal A3 biru aja` and `batal A3, biru` cancel the blue. Parts that each have their own verb, as in `batal A3, mau biru aja`, are read one by one. Only a comma, a full stop, a semicolon or a new line is a pause. `!` isn't, so `batal A3! biru aja` cancels the blue, though the buyer may mean to keep it.

**A bare cancellation,** such as `ga jadi`, has no item, color, size, number or `semua`. It does nothing for a buyer with no claims, and otherwise goes by their previous request:

| After | A bare cancellation |
|-|-|
| An addition, or a resolved comment whose actions are all `add` | Takes back just the added units. The earlier ones keep their place |
| A claim, whether first, repeated or for a larger total | Cancels all of that claim's units. It's unclear if the buyer has claims on several colors or sizes of the item |
| A cancellation, a correction, a swap, a comment that mixes kinds of request, or any other resolution | Is unclear |

It's also unclear if the previous request was unclear, dismissed or for several items, or if another item is on screen.

**"Just this one."** A claim with `aja` or `saja` is unclear if it would leave the buyer with a claim on another color or size of the same item, which the comment doesn't name. So `A3 biru aja` is unclear after `mau A3 merah`. Those words make no difference to an addition, a correction or a swap. Claims on other items don't count, so `B1 aja` after a claim for A3 claims B1 as well.

**A repeat.** A comment with an addition, a cancellation or a swap is unclear if it repeats the buyer's previous request and would change what they've asked for. It repeats if its words make the same kinds of request and name the same items, colors, sizes and numbers, however they're spelled, shortened or decorated. So `mau 1 lagi` repeats `tambah satu ya kak` (add one, okay, sis). Time and chatter in between don't matter, nor whether the previous request was unclear, resolved or dismissed. Only the words are compared, so `tambah A3 merah 1` after `tambah 1` names more, and counts again.

**A cross or an arrow** makes a comment unclear if it would otherwise be applied, as in `B1 ❌` or `A3 merah -> biru`. The crosses are ❌, ❎, ✖ and 🚫, and the arrows are `->`, `=>`, → and ➡. Chatter with one is still ignored.

**A change beside a claim.** A correction or a swap is unclear if, after its word of change, there's a break and then an item, a color or a size. A break is a pause, a joining word or a word such as `mau`. So `B1 jadi 2, mau D4`, `merah jadi 2 sama biru` and `B1 jadi ya kak, mau D4 2`, where `jadi` means "confirmed", are unclear, while `B1 ganti D4 2` and `ga jadi, ganti biru` are swaps.

**"This one."** A comment with `ini` (this) that names an item, and would otherwise be applied, is unclear unless it names only that item and that's the only one on screen. So with D4 on screen, `B1 aja, yg ini batal` is unclear, while `mau yg ini 2` and `mau D4 yg ini 2` claim two D4.

**"The other one."** A comment with `satunya` (the other one), or with `satu lagi` (one more) straight after `yg` or `yang` (the one that), is unclear if it would otherwise be applied. `mau satu lagi` adds one, and `satunya berapa?` (how much is one?) is ignored.

**A half size or a range.** Two numbers that are joined by a comma, a full stop or a hyphen, with no space, make a comment unclear if it would otherwise be applied, unless the catalog or the shorthand gives them a meaning together. So `size 38,5` and `uk 6-7` (size 6-7) are unclear unless there's such a size, while `38, 2` is two of size 38. A code's digits aren't a number here, so `B1-2` is two B1.

**Shorthand with a sign and a number,** such as `#2`, `-1` or `+1`, applies just where it's typed that way, as a word of its own. So `-1` applies in `B1 -1`, and not in `B1 1` or `B1-1`. A piece that can't be told from a plain number, such as `2.` or `②`, gets 400 with its position in `field`, and has no effect in an open sale that already has it. A piece that is a plain number, such as `21`, replaces that number.

NOTES.md has the remaining rules, and src/indonesian.stet the built-in words.

### Misreadings to look for

These get no warning. Look for the following among `applied` comments:

- **A number that isn't a quantity may be taken for one,** as in a numbered list, `ambil 3: B1, B2, D4` (take 3), `mau kode 4` (want code 4), `uk 6 - 7` or `uk 6~7`. So may shorthand that touches a word, as in `mau#2`.
- **Second thoughts may be ordered.** `mau A3 merah eh biru` (red, oops, blue) claims both, `ga jadi ganti 3` changes to three, and `batal A3, jadi B1 2 aja` adds two to any B1 that she has. `jadi ambil A3 biru` (I'll take the blue after all) is a new claim.
- **A raise beside a claim may be taken for a swap.** `B1 ganti 2 D4` gives up B1 for two D4, with or without an emoji or `!` before the D4, though she may mean two B1 and a D4. `tukar` and `tuker` (swap) do the same as `ganti`.
- **A cancellation may take what she meant to keep,** as in `batal semua B1 aja`, `batal! B1 aja` or `batal yg satu` (cancel the one). A bare `ga jadi` cancels her last request, even after a question about another item.
- **"This one" with no item's code is skipped.** So `merah aja, yg ini batal` (just the red, cancel this one) cancels the red, and `batal semua yg ini` (cancel all of this one) cancels every item.
- **A mention is a claim,** as in `B1 👎` or `makasih kak B1 nya` (thanks for the B1). So is an everyday word that's also a code, a color or shorthand. Shorthand for a cross or an arrow is skipped.
- **A correction sets her whole total.** After an addition, `eh maksudnya 1` (oops, I meant 1) leaves her one in all, though she may mean to add just one.
- **Some catalogs give a comment two readings.** `3-XL` claims three XL even if there's a size 3XL, and `mau B1 x2` claims one B1 and one X2 if there's an item X2.
- **A repeat counts again** after an unclear question, such as `jadi berapa?` (so how much?).

Among `ignored` comments, look for short requests in words that aren't built in, such as `ga usah` (no need), `hapus` (delete), a misspelled `cancle`, `kurangi 1` (take off 1) or `+1`. Shorthand can give them a meaning.

## Upgrades

When a release that reads comments differently first starts, it gives every open sale a new revision. A commit or a resolution with a revision from before then gets 409 `sale_changed`, and the seller looks again. A plain restart changes no revision, and a committed sale always keeps its orders and its revision. Take a backup first, since an earlier release may not start on data that a later one has written to.

A commit also saves the sale's comments, baskets, waiting lists and stock as they're shown, and a void or an undo saves the orders and waiting lists that it changes. No later release works them out again. A sale that was committed before `reading_version` 1 has only its orders saved. Its other views are reread as version 1 read them, whatever the release, and may differ from its orders.

**A release that could make a different draft of the same sale has to add 1 to `reading_version`** in src/versions.stet, which lists what each version changed. That goes for a new word or rule, for a change to how stock is shared out, and for a version of Stet with other Unicode tables. It also has to keep version 1's reading for those old sales. A test in src/draft.tests notices many such changes, but not all.

## The proofs and tests in detail

`stet prove --list-claims` prints the claims themselves. They're about calls that return, so they don't rule out a request that panics or runs out of time.

### Proved

**From comments to orders.** Whatever each comment is taken to mean:

- The comments are put in order of time, and then of upload, and none is lost in doing so.
- Each variant has a queue of claims, both held and waiting. It has just the units that each buyer's applied comments leave them wanting. Extra units join at their comment's place, the latest are given up first, and the rest keep their places. An unclear comment adds, removes and moves none.
- The stock goes down each queue in order. Nobody waits while a later claim has a unit, or while any is left.
- A basket is the sum of its buyer's shares of the queues. An order has one line for each variant that its basket has any of, for that many, and a buyer who is only waiting gets none. Together, the orders fit the stock.
- A commit works out a snapshot of the sale, whose baskets have just what's in the orders. That this is the snapshot that's stored, and that the views show it, are only tested.
- A list of who gains and loses has each holding that differs, once, with its numbers before and after. A holding is what one buyer has and waits for of one variant.

**When claims are canceled,** whole or in part, no other claim in that queue gets less, and the first that's waiting gains all that was canceled ahead of it, up to what it waits for. That's proved of sharing out one queue. Comparing two whole replays is only tested.

**What a request does,** if it isn't left unclear. These rules start from what the comment was read as. Nothing proves that this is what the buyer meant, and some comments are misread, as listed above.

- A cancellation with a number takes just that many, from the one variant that fits. With no number, it takes all that fits what it names, and nothing else. `batal semua` takes everything.
- A bare cancellation gives up the one variant of the item just claimed, or restores the totals from before an addition. After any other request it's unclear, unless the buyer has no claims.
- Canceling everything, or a claimed item by its code with no number, is never unclear in itself. The rest of the comment may still make it so.
- A comment that only cancels never gets its buyer more. One that only claims, or only adds, never lowers a total.
- A comment that's found to be a repeat changes none of its buyer's totals, unless it's a correction or the seller resolves it.
- A correction of one variant's quantity, such as `A3 merah jadi 3`, ends at the number that it gives. Telling a correction from a swap is only tested, and a swap adds its number to any that the buyer already has.

Finding the catalog's variants that fit a code, a color and a size is proved too, apart from matching their spelling. That a follow-up is unclear when the screen has moved on, or after a cancellation of several items, is only tested.

**A resolution** gives the totals that its actions work out to. Its comment is applied in its own place, as long as the catalog still has each variant that it names. That it stays with the same variant when the catalog changes is only tested.

**A void:**

- Its buyer gives up just the units that it asks for, or all of hers. It's refused if that's nothing, or more than she has and waits for.
- No other buyer's claim loses a unit or its place, and no more stock is given out than before.
- If a queue's stock went to the earliest claims, it still does, and none is left while anyone waits.
- It reports each holding that it changes, with its numbers before and after, and no other. An order that's updated from such holdings has just those quantities, and keeps its other lines and what was paid.

**An undo:**

- Its buyer gets back just as many units of each variant as its void took from her. She then has or waits for her first units from the commit, each in its old place.
- Everyone else keeps their claims and places, but may lose a unit to her and wait for it again. The stock goes to the earliest claims, no more is given out than there is, and none is left while anyone waits.
- It reports each holding that it changes, with its numbers before and after, and no other.

Both are proved of working out the new queues. Loading the right queues and the right void, and keeping the saved orders in step with the saved queues, are only tested. So is that a void takes her latest units first.

**For every route,** including any that's added later:

- A commit's stored orders don't exceed the sale's stored stock. After the commit, an order only changes with a new ledger entry, and is only removed with its sale. A committed sale is never reopened or revised.
- Each ledger entry is applied to the orders just once. What that does to an order, such as adding a payment or giving a gainer her units, is only tested.
- A commit stores a snapshot for the sale's views, which is never altered, and is removed only with its sale. Only a void or an undo stores a queue to be shown in place of the snapshot's.
- A ledger's entries are added at its end, and only after the commit. They're never altered, and are removed only with their sale.
- A void isn't undone again once an undo of it is found in the ledger. Finding that undo is only tested.
- A stored comment is never altered, and is removed only with its sale.
- Only the seller sets stock, resolves, commits, refunds, voids, undoes, names assistants and deletes.
- Short of deleting the sale, every change to its setup, comments or resolutions makes a new revision. A revision never goes back, and a commit doesn't make one.
- A sale's `reading_version` only changes in a new revision, and a release only commits a sale that has its own. That outdated sales are renewed at the start is only tested, and raising the number is up to each release.

These trust the store's library and sign-in. The proof about stock starts from an empty server, and shows that an open sale never has orders. Nothing checks that of data from an earlier release, but all of these rules also guard each change as it's saved.

**An upload** stores a comment for each new id, and none for an id that the sale already has. What it stores under that id is only tested.

**Access.** The check that guards a sale's rows lets in its seller, and its assistants except for a seller's task, and nobody else. It answers a stranger just as if the sale didn't exist. The compiler checks that no route reads those rows without it, though not their keys, which include buyers' names. That each route asks for the right task, and that no key or other part of a reply gives a sale away, are only tested. Timing isn't covered.

### Checked at run time

A seller has at most 1,000 sales, and a sale's comments and ledger stay within their limits. Each void is checked to leave the stored orders within the stock, and not to lower its buyer's amount below what she has paid. Each undo is checked in the same ways, for every buyer that it affects, and to be of one of its buyer's voids. Payments aren't tied to units, so a buyer can lose the one that she paid for if the rest of her order is worth as much. A commit is refused unless the sale is still at the revision that the seller saw, and that its orders were worked out for. The tables' keys allow one comment and one ledger entry for each id, one undo for each void, and one order for each buyer.

### Only tested

- Parsing, shorthand, the `aja` rules, crosses and arrows, the doubts about a change beside a claim, "this one", "the other one" and joined numbers, which comments are repeats, which item is on screen, and what a claim, an addition or a swap comes to. So is which variant a correction is about.
- That the replay reads each comment against its own buyer's history, and applies just what that comes to.
- The routes' own work: loading a sale's rows, passing them to the proved code, and making the replies, with their amounts and positions.
- Which payments are refused, that no void or undo is refused without cause, which requests repeat a ledger entry, and an order's `due` and `status`.
- Crashes, retries and races, and opening an earlier release's data.

Generated sales are compared with a pencil-and-paper model in src/paper.tests, both as drafts and through the server. They have two items, showings, ties, late uploads, repeats, every kind of follow-up and every kind of resolution. Through the server, they go on to payments, refunds, voids and undos. Sizes, shorthand and comments with several clauses aren't in the model, and have tests of their own. In src/two_readings.tests and src/cautions.tests, a comment that could be read in two ways has to do what its plain wording does, or be unclear.
