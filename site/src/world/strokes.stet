// What a press on the table does, whether it's on a ball or on the cloth.
part of world

// A press on a ball of wool picks it for the needle. Anywhere else, it sets the tool to work.
pub fn World.press(edit self, at: Vec2, tool: Tool) {
  match @ball_at(at) {
    some(slot) => {
      @mender.pick(slot)
      @is_touched = true
    }
    none => @hand.press(at, tool)
  }
}

// Later balls lie on top. A small one can be missed by a little, unless that hits another.
fn World.ball_at(self, at: Vec2) -> Int? {
  if @balls.find_last_where(ball => (ball.at - at).length() < ball.radius()) is some(slot) {
    return slot
  }

  @balls.find_where(ball => (ball.at - at).length() < 3)
}
