// What a stroke does. It begins with `press`, and ends with `cancel_stroke` or with
// `complete_stroke`, which is in marks.stet.
part of world

// A press on a ball of wool picks it for the needle. Anywhere else, it sets the tool to work.
pub fn World.press(edit self, at: Vec2, tool: Tool) {
  match @ball_at(at) {
    some(slot) => {
      @mender.pick(slot)
      @is_worked_on = true
    }
    none => @hand.press(at, tool)
  }
}

pub fn World.drag(edit self, to: Vec2) { @hand.drag(to) }

// Ends a stroke that was cut short. The wear that it has done stays, and a line of chalk is
// dropped.
pub fn World.cancel_stroke(edit self) { @hand.let_go() }

// Later balls lie on top. A small one can be missed by a little, unless that hits another.
fn World.ball_at(self, at: Vec2) -> Int? {
  if @balls.find_last_where(ball => (ball.at - at).length() < ball.radius()) is some(slot) {
    return slot
  }

  @balls.find_where(ball => (ball.at - at).length() < 3)
}

// Does to the cloth and the darn in hand what the hand has done since the last step.
fn World.take_harm(edit self, harm: Harm) {
  cut = @bench.cut(harm.cuts)
  if harm.reaches(@bench.cloth) or not cut.is_empty() { @is_worked_on = true }
  @set_adrift(cut)
  if harm.scuffs.is_empty() { return }
  @wear(harm.scuffs)
  @drop_islands()
}
