// What a committed sale shows on a later release. To stand in for one, these tests change the
// sale's shorthand on a bare State, where no rule stops them.
import server/private_rows { Private }
import server/saved_state
import ./access { Viewer }
import ./draft { Draft, Setup }
import ./log { LoggedComment }
import ./orders { Plan }
import ./samples
import ./script
import ./shorthand { Shorthand }
import ./state { Sale, State }

// Returns a State with Ann's sale "s".
fn open_sale(setup: Setup, comments: [LoggedComment]) -> State {
  var state = State {}
  state.sales.put("s", Private("s", Sale {
    title: "Live",
    seller: "ann",
    created_at: Moment.epoch(),
  }))

  state.setups.put("s", Private("s", setup))
  for logged in comments {
    state.comments.put(("s", logged.id), Private("s", logged.comment))
    if logged.resolution is some(actions) {
      state.resolutions.put(("s", logged.id), Private("s", actions))
    }
  }

  state
}

fn ann(state: State) -> Viewer {
  access.writer_for(state, saved_state.fake_tx("ann", Moment.epoch()), "s", :decide)
}

fn commit(edit state: State) {
  viewer = ann(state)
  setup = viewer.setup(state)
  plan = Plan(Draft(setup, viewer.comments(state)), setup.items)
  state.close_sale("s", viewer.sale, plan, Moment.epoch())
}

fn read_as(edit state: State, word: Str, means: Str) {
  var setup = ann(state).setup(state)
  setup.shorthand.push(Shorthand { word, means })
  state.setups.put("s", Private("s", setup))
}

test "a committed sale shows the same on a release that reads cabe as merah" {
  lines: List<Str> = ["sari: mau A3 biru", "dewi: mau A3 biru", "rina: mau A3 yg cabe"]
  var state = open_sale(samples.boutique(), samples.comments(lines))
  seen = ann(state).review(state)
  commit(edit state)
  read_as(edit state, "cabe", "merah")

  review = ann(state).review(state)
  expect review.shown.readings.map(it => it.status.name) == ["applied", "applied", "unclear"]
  expect review.shown == seen.shown
}

test "a sale that was committed without a snapshot isn't read by a later rule" {
  lines: List<Str> = ["sari: mau A3 merah", "sari: mau A3 biru", "sari: batal semua, biru aja"]
  var state = open_sale(samples.boutique(), samples.comments(lines))
  expect ann(state).review(state).shown.readings[2].status is :unclear

  state.sales.put("s", Private("s", Sale { ..ann(state).sale, committed_at: Moment.epoch() }))
  review = ann(state).review(state)
  expect review.shown.readings[2].status is :applied and review.baskets()["sari"].keys() == [0]
}

test "nor does such a sale gain the warnings of version 3" {
  text = each(
    "B1 jadi 2, mau D4",
    "B1 jadi 2 D4",
    "B1 aja, yg ini batal",
    "mau S1 38,5",
    "batal yg satunya",
  )
  var state = open_sale(samples.stall(), samples.comments(["sari: mau B1", "sari: {text}"]))
  expect ann(state).review(state).shown.readings[1].status is :unclear

  state.sales.put("s", Private("s", Sale { ..ann(state).sale, committed_at: Moment.epoch() }))
  expect ann(state).review(state).shown.readings[1].status is :applied
}

test "nor does its shorthand stop replacing plain numbers" {
  setup = samples.stall([(each("#2", "②"), "B2")])
  var state = open_sale(setup, samples.comments(["sari: mau D4 2"]))
  expect ann(state).review(state).baskets()["sari"].size == 1

  state.sales.put("s", Private("s", Sale { ..ann(state).sale, committed_at: Moment.epoch() }))
  expect ann(state).review(state).baskets()["sari"].size == 2
}

test "however a later release reads a committed sale, it shows what was seen and ordered" (
  seed: u64,
) {
  generated = script.Script(script.busy_steps(seed, 40))
  var state = open_sale(generated.setup(), generated.comments())
  seen = ann(state).review(state)
  commit(edit state)
  for (word, means) in [("tadi", "B1"), ("batal", "mau"), ("merah", "biru"), ("mau", "berapa")] {
    read_as(edit state, word, means)
    review = ann(state).review(state)
    expect review.shown == seen.shown and review.comments == seen.comments

    var in_baskets = Set<(Text, Size, Size)>(), ordered = Set<(Text, Size, Size)>()
    for buyer, basket in review.baskets() {
      for variant, held in basket {
        if held.granted > 0 { in_baskets.add((buyer, variant, held.granted)) }
      }
    }

    for (buyer, order) in ann(state).orders(state) {
      for line in order.lines { ordered.add((buyer, line.variant, line.quantity)) }
    }

    expect in_baskets == ordered
  }
}
