import windup { Gait }

test "the toy uses every gait to cross the course, and halts at the wall" {
  frames = walk(course())
  expect Gait.all.all(gait => frames.any(frame => frame.gait == gait))
  expect frames[frames.size - 1].center.x > 42 * 40 * mm
  expect picture.draw(course(), frames).text().contains("Halted: no foothold for")
}
