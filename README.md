# Live Sale Comment Orders

An HTTP service that turns the comment log of a live sale into orders. An assistant uploads comments such as `mau A3 merah 2`, and the service builds baskets and waiting lists. The seller resolves the unclear ones, sees who gains or loses, and commits one order for each buyer. After that, a ledger records payments, and voids that pass unpaid units to those who are waiting. The seller can undo a void.

## Running it

    stet build && tmp/main

It listens on `HOST` and `PORT` (127.0.0.1:8080), and keeps its data in the folder `DATA` (data/). In another shell, run a small sale:

```sh
field() { python3 -c "import json, sys; print(json.load(sys.stdin)['$1'])"; }
token=$(curl -s 127.0.0.1:8080/join -d 'name=ayu&password=a+long+password' | field token)
api() {
  curl -s -X "$1" "127.0.0.1:8080$2" -w '\n' -d "$3" \
    -H "Authorization: Bearer $token" -H 'Content-Type: application/json'
}

sale=/sales/$(api POST /sales '{"title": "Live Kamis"}' | field id)
api PUT $sale/items '{"items": [{"code": "A3", "name": "Gamis", "price": 150000,
  "variants": [{"color": "merah", "stock": 2}, {"color": "biru", "stock": 1}]}]}'
api PUT $sale/shorthand '{"shorthand": [{"word": "mrh", "means": "merah"}]}'
api PUT $sale/showings '{"showings": [{"item": "A3", "from": "2027-01-07T19:00:00+07:00"}]}'
api POST $sale/comments '{"comments": [
  {"id": "1", "buyer": "sari", "at": "2027-01-07T19:00:20+07:00", "text": "mau yg cabe"},
  {"id": "2", "buyer": "dewi", "at": "2027-01-07T19:00:25+07:00", "text": "mau mrh 2"}]}'
api GET "$sale/comments?status=unclear"

# Sari meant red. She was first, so she gains one, and Dewi now waits for one.
api POST $sale/resolutions '{"comment": "1",
  "actions": [{"do": "add", "item": "A3", "color": "merah", "quantity": 1}]}'
api POST $sale/commit "{\"revision\": $(api GET $sale/baskets | field revision)}"

# Dewi pays and Sari doesn't, so Sari's red goes to Dewi too.
api POST $sale/payments '{"id": "p1", "buyer": "dewi", "amount": 150000}'
api POST $sale/voids '{"id": "v1", "buyer": "sari"}'
api GET $sale/orders
```

## What comments mean

| Comment | Effect |
|-|-|
| `mau A3 merah 2`, `A3 merah 2 biru 1` | Claims that many in all. Repeating it changes nothing |
| `mau merah` | Claims one of the item on screen |
| `tambah 1`, `A3 merah 1 lagi` | Adds units, at the back of the queue |
| `ralat 1`, `A3 merah jadi 3` | Corrects the quantity. The units that remain keep their place |
| `ganti biru`, `A3 ganti B1` | Gives up one claim, and joins the back of the other queue |
| `ga jadi`, `batal A3`, `batal A3 merah 1`, `batal semua` | Cancels the last request, an item, some units or everything |
| `halo kak`, `A3 berapa?` | Ignored |
| `mau yg cabe`, `mau A3` with no color | Unclear, with a reason, and left for the seller |

A change of mind is left for the seller if a wrong guess could cost the buyer what they meant to keep. Shorthand that stands for any of the words below counts as that word.

**Canceling several things.** One word of canceling covers several items, colors or sizes only if `dan`, `sama`, `&` or `+` joins each to the one before, and the comment has no `aja` or `saja`. So `batal A3 dan B1` cancels both, while `batal A3, B1 aja` and `batal A3 B1` are unclear. Parts that each have their own word need no joining, as in `batal A3, batal B1` or `batal A3, mau B1`.

**Canceling with `aja`.** A cancellation with `aja` or `saja` is unclear if a pause, such as a comma or a full stop, or a joining word comes between any two of the item, color, size, number and `semua` that it names. So `batal A3, biru aja`, `batal semua, biru aja` and `batal B1, 1 aja` are unclear. It takes both the word and the break: `batal A3 biru aja` and `batal A3, biru` cancel the blue. Parts that each have their own verb, as in `batal A3, mau biru aja`, are read one by one. Only a comma, a full stop, a semicolon or a new line is a pause. `!` isn't, so `batal A3! biru aja` cancels the blue, though the buyer may mean to keep it.

**A bare cancellation,** such as `ga jadi`, has no item, color, size, number or `semua`. It does nothing for a buyer with no claims, and otherwise goes by their previous request:

| After | A bare cancellation |
|-|-|
| An addition, or a resolved comment whose actions are all `add` | Takes back just the added units. The earlier ones keep their place |
| A claim, whether first, repeated or for a larger total | Cancels all of that claim's units. It's unclear if the buyer has claims on several colors or sizes of the item |
| A cancellation, a correction, a swap, a comment that mixes kinds of request, or any other resolution | Is unclear |

It's also unclear if the previous request was unclear, dismissed or for several items, or if another item is on screen.

**"Just this one."** A claim with `aja` or `saja` is unclear if it would leave the buyer with a claim on another color or size of the same item, which the comment doesn't name. So `A3 biru aja` is unclear after `mau A3 merah`. Those words make no difference to an addition, a correction or a swap. Claims on other items don't count, so `B1 aja` after a claim for A3 claims B1 as well.

**A repeat.** A comment with an addition, a cancellation or a swap is unclear if it repeats the buyer's previous request and would change what they've asked for. It repeats if its words make the same kinds of request and name the same items, colors, sizes and numbers, however they're spelled, shortened or decorated. So `mau 1 lagi` repeats `tambah satu ya kak`. Time and chatter in between don't matter, nor whether the previous request was unclear, resolved or dismissed. Only the words are compared, so `tambah A3 merah 1` after `tambah 1` names more, and counts again.

**A cross or an arrow** makes a comment unclear if it would otherwise be applied, as in `B1 ❌` or `A3 merah -> biru`. The crosses are ❌, ❎, ✖ and 🚫, and the arrows are `->`, `=>`, → and ➡. Chatter with one is still ignored.

**A change beside a claim.** A correction or a swap is unclear if, after its word of change, there's a break and then an item, a color or a size. A break is a pause, a joining word or a word such as `mau`. So `B1 jadi 2, mau D4`, `merah jadi 2 sama biru` and `B1 jadi ya kak, mau D4 2` are unclear, while `B1 ganti D4 2` and `ga jadi, ganti biru` are swaps.

**"This one."** A comment with `ini` that names an item, and would otherwise be applied, is unclear unless it names only that item and that's the only one on screen. So with D4 on screen, `B1 aja, yg ini batal` is unclear, while `mau yg ini 2` and `mau D4 yg ini 2` claim two D4.

**"The other one."** A comment with `satunya`, or with `satu lagi` straight after `yg` or `yang`, is unclear if it would otherwise be applied. `mau satu lagi` adds one, and `satunya berapa?` is ignored.

**A half size or a range.** Two numbers that are joined by a comma, a full stop or a hyphen, with no space, make a comment unclear if it would otherwise be applied, unless the catalog or the shorthand gives them a meaning together. So `size 38,5` and `uk 6-7` are unclear unless there's such a size, while `38, 2` is two of size 38. A code's digits aren't a number here, so `B1-2` is two B1.

**Shorthand with a sign and a number,** such as `#2`, `-1` or `+1`, applies just where it's typed that way, as a word of its own. So `-1` applies in `B1 -1`, and not in `B1 1` or `B1-1`. A piece that can't be told from a plain number, such as `2.` or `②`, gets 400 with its position in `field`, and has no effect in an open sale that already has it. A piece that is a plain number, such as `21`, replaces that number.

NOTES.md has the finer points, and src/indonesian.stet the built-in words.

### Misreadings to look for

These get no warning. Among `applied` comments:

- **A number that isn't a quantity may be taken for one,** as in a numbered list, `ambil 3: B1, B2, D4`, `mau kode 4`, `uk 6 - 7` or `uk 6~7`. So may shorthand that touches a word, as in `mau#2`.
- **Second thoughts may be ordered.** `mau A3 merah eh biru` claims both, `ga jadi ganti 3` changes to three, and `batal A3, jadi B1 2 aja` adds two to any B1 that she has. `jadi ambil A3 biru` is a new claim.
- **A raise beside a claim may be taken for a swap.** `B1 ganti 2 D4` gives up B1 for two D4, with or without an emoji or `!` before the D4, though she may mean two B1 and a D4.
- **A cancellation may take what she meant to keep,** as in `batal semua B1 aja`, `batal! B1 aja`, `merah aja, yg ini batal`, `batal semua yg ini` or `batal yg satu`. A bare `ga jadi` cancels her last request, even after a question about another item.
- **A mention is a claim,** as in `B1 👎` or `makasih kak B1 nya`. So is an everyday word that's also a code, a color or shorthand. Shorthand for a cross or an arrow is skipped.
- **A repeat counts again** after an unclear question, such as `jadi berapa?`.

Among `ignored` comments, look for short requests in words that aren't built in, such as `ga usah`, `hapus`, `cancle`, `kurangi 1` or `+1`. Shorthand can give them a meaning.

## Routes

`POST /join` and `POST /login` take a `name` and a `password`, and return a bearer token, which `POST /logout` ends. `POST /sales` opens a sale with you as its seller, and `GET /sales` lists those that you sell or assist at. The rest are under `/sales/:id`:

| Route | Who | What |
|-|-|-|
| `GET` | both | The sale, with its `revision` |
| `DELETE` | seller | Removes it, with its comments, orders and ledger |
| `PUT /assistants` | seller | `names`, the accounts that may help |
| `PUT /items` | seller | `items`, priced in rupiah. A variant has `stock`, and may have a `color` and a `size` |
| `PUT /shorthand` | both | `shorthand`. An empty `means` has a word skipped |
| `PUT /showings` | both | `showings`. One with no `until` lasts until the next begins |
| `GET /setup` | both | Those three lists. Each PUT replaces its whole list |
| `POST /comments` | both | `comments`, in any order. Returns `added`, `duplicates` and `conflicts` |
| `GET /comments` | both | How each was read. `?status=` is `applied`, `ignored` or `unclear` |
| `GET /baskets`, `/waiting`, `/stock` | both | The draft, or the commit as voids and undos have changed it, by buyer, by waiting list and by variant |
| `POST /resolutions` | seller | A `comment`'s id and the `actions` that it meant, which `add`, `remove` or `set` a quantity. With none, it's dismissed. Returns the `changes` for every buyer affected. A `revision` is optional |
| `POST /resolutions/preview` | seller | The same, without saving. Neither works after the commit |
| `POST /commit` | seller | Makes the orders and closes the sale. It needs the `revision` that you reviewed, and `"skip_unclear": true` if any comment is still unclear |
| `GET /orders` | both | The orders, each with its `amount`, `paid`, `due` and `status`. `?status=` filters them |
| `POST /payments` | both | An `id`, a `buyer` and an `amount` in rupiah. A negative one is a refund, for the seller alone |
| `POST /voids` | seller | An `id` and a `buyer`. It removes all that she has or waits for, or just the `lines`, each with an `item`, a `quantity` and any `color` and `size` |
| `POST /voids/preview` | seller | The same `changes` or refusal, without saving. It needs no `id` |
| `POST /undos` | seller | An `id` of its own, and `void`, the id of the void to undo |
| `GET /ledger` | both | Payments, voids and undos, oldest first. Each has its `id`, `kind`, `buyer`, `at` and `by`, and its `amount` or `changes`. An undo also has its `void` |

Lists take `offset` and `limit` (100, and at most 1,000), and return `total` and `results`. An error has an `error` code and a `message`. The codes for 409 include `sale_changed` (look again and retry), `unclear_comments`, `sale_committed` and `sale_full`.

A seller may have 1,000 sales. A sale may have 20 assistants, 500 items of 100 variants, 1,000 pieces of shorthand, 1,000 showings, and 50,000 comments with 5 MB of text. An upload may have 5,000 comments, each of up to 2,000 bytes. A catalog or an upload may be 8 MB of JSON. Every view of an open sale replays the log, which takes a second or two at those limits, or several if most of the text is shorthand.

## Payments, voids and undos

An order is `unpaid` if something is due, and `overpaid` if `due` is negative. Otherwise it's `paid`, or `void` if it has no lines. An emptied order stays listed, and can still take a payment.

A void removes a buyer's latest units first, so those that she waits for go before those that she has. Freed units go down the waiting list, and join the gainer's order, or start it, at the committed price. Any that nobody waits for are left in stock. Comments that were unclear at the commit stay out, and the revision doesn't change.

An undo gives the buyer back her claims on as many units of each variant as its void removed. They return to the places that they had at the commit, her earliest missing ones first, and the stock goes down the queue again. So later claims that gained those units lose them, and wait in their old places, unless they've been paid for, which refuses the undo. That goes by each order's amount, as `cannot_undo` says below. What anyone has paid stays as it is. So does the void's entry, and voiding her again takes a new id.

Recording a payment, a void or an undo returns 201 and its entry. The same `id` and contents again returns 200 and the first entry. A refused request changes nothing, and leaves its id free.

| 409 | When |
|-|-|
| `sale_open` | The sale hasn't been committed |
| `id_conflict` | One of the sale's entries has that id, and other contents |
| `no_order` | A payment's buyer has no order |
| `refund_too_large` | A refund is for more than she has paid |
| `no_such_claim` | A void would remove nothing, or more than she has and waits for |
| `already_paid` | A void would lower her amount to less than she has paid. Refund her first |
| `no_waiting_lists` | A void's sale was committed before waiting lists were saved |
| `no_such_void` | An undo's `void` isn't one of the sale's voids |
| `cannot_undo` | The void has already been undone, or undoing it would lower another buyer's amount to less than she has paid, until she's refunded. The message says which |
| `sale_full` | The ledger has 100,000 entries |

An id has 1 to 100 bytes. An amount isn't 0, and is up to 10,000,000,000 either way. `lines` has 1 to 20 lines, each of 1 to 1,000,000 units. A page of the ledger with about two million `changes` gets 507, and needs a smaller `limit`.

## Upgrades

When a release that reads comments differently first starts, it gives every open sale a new revision. A commit or a resolution with a revision from before then gets 409 `sale_changed`, and the seller looks again. A plain restart changes no revision, and a committed sale always keeps its orders and its revision. Take a backup first, since an earlier release may not start on data that a later one has written to.

A commit also saves the sale's comments, baskets, waiting lists and stock as they're shown, and a void or an undo saves the orders and waiting lists that it changes. No later release works them out again. A sale that was committed before `reading_version` 1 has only its orders saved. Its other views are reread as version 1 read them, whatever the release, and may differ from its orders.

**A release that could make a different draft of the same sale has to add 1 to `reading_version`** in src/versions.stet. That goes for a new word or rule, for a change to how stock is shared out, and for a version of Stet with other Unicode tables. It also has to keep version 1's reading for those old sales. A test in src/draft.tests notices many such changes, but not all.

## What's proved, and what isn't

`stet prove --list-claims` prints the claims themselves. They're about calls that return, so they don't rule out a request that panics or runs out of time.

### Proved

**From comments to orders.** Whatever each comment is taken to mean:

- The comments are put in order of time, and then of upload, and none is lost in doing so.
- Each variant has a queue of claims, both held and waiting. It has just the units that each buyer's applied comments leave them wanting. Extra units join at their comment's place, the latest are given up first, and the rest keep their places. An unclear comment adds, removes and moves none.
- The stock goes down each queue in order. Nobody waits while a later claim has a unit, or while any is left.
- A basket is the sum of its buyer's shares of the queues. An order has one line for each variant that its basket has any of, for that many, and a buyer who is only waiting gets none. Together, the orders fit the stock.
- A commit works out a snapshot of the sale, whose baskets have just what's in the orders. That this is the snapshot that's stored, and that the views show it, are only tested.
- A list of who gains and loses has each holding that differs, once, with its numbers before and after. A holding is what one buyer has and waits for of one variant.

**When claims are canceled,** whole or in part, no other claim in that queue gets less, and the first that's waiting gains all that was canceled ahead of it, up to what it waits for. That's proved of sharing out one queue. Comparing two whole replays is only tested.

**What a request does,** if it isn't left unclear. These rules start from what the comment was read as. Nothing proves that this is what the buyer meant, and some comments are misread, as listed above.

- A cancellation with a number takes just that many, from the one variant that fits. With no number, it takes all that fits what it names, and nothing else. `batal semua` takes everything.
- A bare cancellation gives up the one variant of the item just claimed, or restores the totals from before an addition. After any other request it's unclear, unless the buyer has no claims.
- Canceling everything, or a claimed item by its code with no number, is never unclear in itself. The rest of the comment may still make it so.
- A comment that only cancels never gets its buyer more. One that only claims, or only adds, never lowers a total.
- A comment that's found to be a repeat changes none of its buyer's totals, unless it's a correction or the seller resolves it.
- A correction of one variant's quantity, such as `A3 merah jadi 3`, ends at the number that it gives. Telling a correction from a swap is only tested, and a swap adds its number to any that the buyer already has.

Finding the catalog's variants that fit a code, a color and a size is proved too, apart from matching their spelling. That a follow-up is unclear when the screen has moved on, or after a cancellation of several items, is only tested.

**A resolution** gives the totals that its actions work out to. Its comment is applied in its own place, as long as the catalog still has each variant that it names. That it stays with the same variant when the catalog changes is only tested.

**A void:**

- Its buyer gives up just the units that it asks for, or all of hers. It's refused if that's nothing, or more than she has and waits for.
- No other buyer's claim loses a unit or its place, and no more stock is given out than before.
- If a queue's stock went to the earliest claims, it still does, and none is left while anyone waits.
- It reports each holding that it changes, with its numbers before and after, and no other. An order that's updated from such holdings has just those quantities, and keeps its other lines and what was paid.

**An undo:**

- Its buyer gets back just as many units of each variant as its void took from her. She then has or waits for her first units from the commit, each in its old place.
- Everyone else keeps their claims and places, but may lose a unit to her and wait for it again. The stock goes to the earliest claims, no more is given out than there is, and none is left while anyone waits.
- It reports each holding that it changes, with its numbers before and after, and no other.

Both are proved of working out the new queues. Loading the right queues and the right void, and keeping the saved orders in step with the saved queues, are only tested. So is that a void takes her latest units first.

**For every route,** including any that's added later:

- A commit's stored orders don't exceed the sale's stored stock. After the commit, an order only changes with a new ledger entry, and is only removed with its sale. A committed sale is never reopened or revised.
- Each ledger entry is applied to the orders just once. What that does to an order, such as adding a payment or giving a gainer her units, is only tested.
- A commit stores a snapshot for the sale's views, which is never altered, and is removed only with its sale. Only a void or an undo stores a queue to be shown in place of the snapshot's.
- A ledger's entries are added at its end, and only after the commit. They're never altered, and are removed only with their sale.
- A void isn't undone again once an undo of it is found in the ledger. Finding that undo is only tested.
- A stored comment is never altered, and is removed only with its sale.
- Only the seller sets stock, resolves, commits, refunds, voids, undoes, names assistants and deletes.
- Short of deleting the sale, every change to its setup, comments or resolutions makes a new revision. A revision never goes back, and a commit doesn't make one.
- A sale's `reading_version` only changes in a new revision, and a release only commits a sale that has its own. That outdated sales are renewed at the start is only tested, and raising the number is up to each release.

These trust the store's library and sign-in. The proof about stock starts from an empty server, and shows that an open sale never has orders. Nothing checks that of data from an earlier release, but all of these rules also guard each change as it's saved.

**An upload** stores a comment for each new id, and none for an id that the sale already has. What it stores under that id is only tested.

**Access.** The check that guards a sale's rows lets in its seller, and its assistants except for a seller's task, and nobody else. It answers a stranger just as if the sale didn't exist. The compiler checks that no route reads those rows without it, though not their keys, which include buyers' names. That each route asks for the right task, and that no key or other part of a reply gives a sale away, are only tested. Timing isn't covered.

### Checked at run time

A seller has at most 1,000 sales, and a sale's comments and ledger stay within their limits. Each void is checked to leave the stored orders within the stock, and not to lower its buyer's amount below what she has paid. Each undo is checked in the same ways, for every buyer that it affects, and to be of one of its buyer's voids. Payments aren't tied to units, so a buyer can lose the one that she paid for if the rest of her order is worth as much. A commit is refused unless the sale is still at the revision that the seller saw, and that its orders were worked out for. The tables' keys allow one comment and one ledger entry for each id, one undo for each void, and one order for each buyer.

### Only tested

- Parsing, shorthand, the `aja` rules, crosses and arrows, the doubts about a change beside a claim, "this one", "the other one" and joined numbers, which comments are repeats, which item is on screen, and what a claim, an addition or a swap comes to. So is which variant a correction is about.
- That the replay reads each comment against its own buyer's history, and applies just what that comes to.
- The routes' own work: loading a sale's rows, passing them to the proved code, and making the replies, with their amounts and positions.
- Which payments are refused, that no void or undo is refused without cause, which requests repeat a ledger entry, and an order's `due` and `status`.
- Crashes, retries and races, and opening an earlier release's data.

Generated sales are compared with a pencil-and-paper model in src/paper.tests, both as drafts and through the server. They have two items, showings, ties, late uploads, repeats, every kind of follow-up and every kind of resolution. Through the server, they go on to payments, refunds, voids and undos. Sizes, shorthand and comments with several clauses aren't in the model, and have tests of their own. In src/two_readings.tests and src/cautions.tests, a comment that could be read in two ways has to do what its plain wording does, or be unclear.
