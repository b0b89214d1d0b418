// When each item was on screen, for comments that don't name their item.
import json { Json }
import ./catalog { Code }
import ./words

// With no `until`, the item stays on screen until the next showing begins.
pub data Showing { item: Code, from: Moment, until: Moment? = none }
  where (until else from) >= from, "can't end before it begins"

pub Showing is Json

// Viewers see the stream late and take time to type, so for this long after a showing ends, a
// comment may still be about it.
const stream_lag = 10s

type Window { code: Text, from: Moment, until: Moment? }
pub type Schedule { windows: List<Window> }

pub fn Schedule.new(showings: [Showing]) -> Schedule {
  starts = showings.map(it => it.from).sorted()
  windows = showings.map(showing => {
    next_start = starts.get(starts.partition_point(start => start <= showing.from))
    Window {
      code: words.key(showing.item),
      from: showing.from,
      until: showing.until else next_start,
    }
  })

  Schedule { windows }
}

pub type OnScreen = nothing | one(Text) | several

pub fn Schedule.on_screen(self, at: Moment) -> OnScreen {
  first = @windows.first_where(it => it.covers(at)) else return :nothing
  if @windows.any(it => it.covers(at) and it.code != first.code) { return :several }
  :one(first.code)
}

fn Window.covers(self, at: Moment) -> Bool { @from <= at and at - (@until else at) < stream_lag }
