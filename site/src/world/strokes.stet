// What a press on the table does, whether it's on a ball or on the cloth.
part of world

// A press on a ball of wool picks it for the needle. Anywhere else, it sets the tool to work.
pub fn World.press(edit self, at: Vec2, tool: Tool) {
  match @ball_at(at) {
    some(slot) => {
      @mender.pick(slot)
      @is_touched = true
    }
    none => @hand.press(at, tool)
  }
}

// Later balls lie on top. A small one can be missed by a little, unless that hits another.
fn World.ball_at(self, at: Vec2) -> Int? {
  if @balls.find_last_where(ball => (ball.at - at).length() < ball.radius()) is some(slot) {
    return slot
  }

  @balls.find_where(ball => (ball.at - at).length() < 3)
}

// Does to the cloth and the darn in hand what the hand has done since the last step.
fn World.take_harm(edit self, harm: Harm) {
  cut = @bench.cut(harm.cuts)
  if harm.reaches(@bench.cloth) or not cut.is_empty() { @is_touched = true }
  @set_adrift(cut)
  if harm.scuffs.is_empty() { return }
  @wear(harm.scuffs)
  @drop_islands()
}
