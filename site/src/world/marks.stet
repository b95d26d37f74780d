// Completing a stroke, which is when a line of chalk makes a mark or rubs one out.
part of world

// Ends a stroke as the viewer meant to. A tap of the chalk rubs out a mark, and a longer line makes
// one or is refused.
pub fn World.complete_stroke(edit self, choices: Choices) {
  claim identical(@bench.cloth, old @bench.cloth)

  // A new mark keeps these choices, lies inside the hem, and counts as work on the cloth.
  claim if @mender.marks.size > old @mender.marks.size {
    made = @mender.marks[@mender.marks.size - 1]
    made.choices == choices
      and @is_worked_on
      and every spot in made.cells { not @bench.cloth.is_in_hem(spot) }
  } else {
    @is_worked_on == old @is_worked_on
  }

  (line, is_tap) = (@hand.line, @hand.is_tapping())
  @hand.let_go()
  start = line.first() else return
  if is_tap {
    loose = @mender.rub_out(edit @bench, stage.spot_at(start)) else return
    return @tell_of_spoiling(loose)
  }

  drawn = Mark(lasso.enclosed(@bench.cloth, line), choices)
  if @mender.add_mark(edit @bench, drawn) is some(loose) { @tell_of_spoiling(loose) }
  @is_worked_on = true
}
