// The weaves, written as a weaver would set them up on a loom with four shafts.
import ./grain { Crossing, Role }

type Shaft = Int where 0 <= it < 4

// Every weave repeats after this many threads.
const repeat = 24

// An order in which threads take the shafts.
table Order   | shafts: Str {
  alternate   | "020202020202020202020202"
  paired      | "002200220022002200220022"
  straight    | "012301230123012301230123"
  broken      | "012310320123103201231032"
  short_point | "321012321012321012321012"
  long_point  | "210321012301210321012301"
}

fn Order.shaft(self, thread: Int) -> Shaft { @shafts[thread.floor_mod(repeat)] - '0' }

pub table Weave | title: Str     | threading: Order | treadling: Order {
  plain         | "plain weave"  | :alternate       | :alternate
  basket        | "basket weave" | :paired          | :paired
  twill         | "twill"        | :straight        | :straight
  herringbone   | "herringbone"  | :broken          | :straight
  chevron       | "chevron"      | :long_point      | :straight
  birds_eye     | "bird's eye"   | :short_point     | :short_point
  goose_eye     | "goose eye"    | :long_point      | :long_point
}

// Each weft goes under the warps of two shafts, and over those of the other two.
fn is_lifted(shaft: Shaft, treadle: Shaft) -> Bool { shaft + treadle is 0 | 1 | 4 | 5 }

// Which thread lies on top at a crossing.
pub fn Weave.top(self, crossing: Crossing) -> Role {
  (shaft, treadle) = (@threading.shaft(crossing.warp), @treadling.shaft(crossing.weft))
  if is_lifted(shaft, treadle) { :warp } else { :weft }
}

// The tests compare 24 threads each way with a chart, and by this they speak for the whole cloth.
pub proof fn weaves_repeat(weave: Weave, warp: i32, weft: i32) {
  claim weave.top(Crossing { warp, weft })
    == weave.top(Crossing { warp: Int(warp).floor_mod(24), weft: Int(weft).floor_mod(24) })
}

// A long float would snag, and a thread that never changed sides would fall out. In every weave,
// each thread changes sides within any four crossings.
pub proof fn floats_are_short(weave: Weave, warp: i32, weft: i32) {
  spec first = weave.top(Crossing { warp, weft })
  claim any k in 1..=3 { weave.top(Crossing { warp: Int(warp) + k, weft }) != first }
  claim any k in 1..=3 { weave.top(Crossing { warp, weft: Int(weft) + k }) != first }

  changes_sides(weave.threading, warp, weave.treadling.shaft(weft))
  changes_sides(weave.treadling, weft, weave.threading.shaft(warp))
}

// Whether one of the next three threads is on the other side of a thread that crosses them.
spec fn turns_soon(order: Order, thread: Int, other: Shaft) -> Bool {
  first = is_lifted(order.shaft(thread), other)
  is_lifted(order.shaft(thread + 1), other) != first
    or is_lifted(order.shaft(thread + 2), other) != first
    or is_lifted(order.shaft(thread + 3), other) != first
}

proof fn changes_sides(order: Order, thread: i32, other: Shaft) {
  claim turns_soon(order, thread, other)

  // It's enough to try each place in one repeat.
  prove every tried: Order {
    every across: Shaft {
      every place in 0..repeat { turns_soon(tried, place, across) }
    }
  }

  prove turns_soon(order, Int(thread).floor_mod(repeat), other)
}
