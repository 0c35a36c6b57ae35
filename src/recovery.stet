// Finds the way again, when the marks have led to a frame that fails its check.
//
// Marks can't tell how much wire was lost, but a frame's check covers its number. So the next frame
// that passes, under any number that it could have, is an anchor: it shows where all those around
// it belong. Each function here is given the frames that the marks lead to, from the failed one on.
part of deframing

// The most frames in a row that lost wire may have harmed.
const max_harmed = 16

// How far an anchor is looked for, past where a failed frame's mark was expected.
fn Deframer.reach(self, number: Size) -> Size {
  (max_harmed + 2) * @tracker.framing.period()
    + if number == 0 { 8 * @tracker.start_room } else { 0 }
}

// The first frame that passes as it's numbered, if marks that are all in their places lead to it.
fn witness(ahead: [Frame], passes: [Bool]) -> Frame? {
  for at, frame in ahead {
    if frame.sighting is not :in_place { return none }
    if passes[at] { return frame }
  }

  none
}

fn Deframer.find_anchor(edit self, ahead: [Frame], passes: [Bool]) -> Frame? {
  (failed, later) = (ahead[0], witness(ahead, passes))

  // A witness shows that no wire was lost, whatever the frames before it may imitate. But at the
  // start, as much junk may have come first as was lost.
  if later is not none and failed.number > 0 { return none }

  start = max(@earliest(failed), @searched - @tracker.dropped())
  var end = later?.expected else (failed.expected + @reach(failed.number)), anchor: Frame? = none
  for kind in [Kind.full, :last] {
    if @first_anchor(ahead, later is not none, kind, start, end) is some(frame) {
      (anchor, end) = (frame, frame.expected)
    }
  }

  // The search for the first frame tries other numbers than the next will.
  if failed.number > 0 { @searched = @tracker.dropped() + end }
  if (anchor else later) is some(frame) { return frame }

  // The last mark may be wiped out, and an imitation of another have been taken for it.
  last = try @tracker.infer_last(failed.number, failed.expected)
  @renumbered(last, failed.number, failed.number)
}

// The first cell that can belong to this frame or a later one.
fn Deframer.earliest(self, failed: Frame) -> Size {
  if failed.number == 0 { return 0 }

  leeway = if failed.sighting is :in_place { max_slip } else { @tracker.framing.period() / 2 }
  max(failed.expected - leeway, 0)
}

// Of those whose marks are of this kind, and begin from cell `start` up to `end`.
fn Deframer.first_anchor(
  self,
  ahead: [Frame],
  has_witness: Bool,
  kind: Kind,
  start: Size,
  end: Size,
) -> Frame? {
  (failed, period) = (ahead[0], @tracker.framing.period())
  var next = start
  while @tracker.search(kind, next, end) is some(frame) {
    // Lost wire can only give it a higher number than its place calls for, and junk a lower one.
    by_place = failed.number + (frame.expected - failed.expected + period / 2) / period
    lowest = if failed.number == 0 { 0 } else { by_place }
    highest = if has_witness { min(by_place, max_harmed) } else { lowest + max_harmed }
    if @renumbered(frame, lowest, highest) is some(anchor) {
      is_imitation = @holder(ahead, anchor) is some(outer) and @tracker.is_closed(outer)
      if not is_imitation { return anchor }
    }

    next = frame.expected + 1
  }

  none
}

// The frame with the number that makes it pass, if one from `lowest` to `highest` does.
fn Deframer.renumbered(self, frame: Frame, lowest: Size, highest: Int) -> Frame? {
  var aligned = List<u8>(), checked = List<u8>()
  @read(frame, edit aligned, edit checked)
  for number in lowest..=highest {
    if @passes(Frame { ..frame, number }, checked) { return Frame { ..frame, number } }
  }

  none
}

// The frame that has all of a short one inside it, if every mark up to there is in its place.
fn Deframer.holder(self, ahead: [Frame], inner: Frame) -> Frame? {
  for frame in ahead {
    if frame.sighting is not :in_place or frame.start >= inner.start { return none }
    if inner.end + max_slip < frame.end { return frame }
  }

  none
}

// Whether the file could as well have been cut inside a frame, just after an imitation of the
// anchor. That can't be said of an anchor with a later number, since any short knot looks like it.
fn Deframer.could_be_cut(self, ahead: [Frame], anchor: Frame) -> Bool {
  outer = @holder(ahead, anchor) else return false
  anchor.number <= outer.number
    and outer.end + @tracker.framing.marks.length(:end) > 8 * @tracker.cells.size
}

// Adds the frames before the anchor to the output, and then the anchor itself.
fn Deframer.bridge(edit self, ahead: [Frame], anchor: Frame, edit output: List<u8>) {
  (first, size) = (ahead[0].number, @tracker.framing.frame_size)

  // Each may be where the anchor puts it, or where the marks before it do.
  var places = List.filled(anchor.number - first, List<Frame>()), later = anchor
  while later.number > first and @tracker.before(later, @earliest(ahead[0])) is some(frame) {
    places[frame.number - first].push(frame)
    later = frame
  }

  for at, frame in ahead.first_items(places.size) {
    if frame.kind is :full and frame.start < anchor.expected { places[at].push(frame) }
  }

  for at, choices in places {
    var played = @play_likeliest(choices)
    played.data.grow_to(size, 0)
    if played.passes != [true] { @note(first + at, size) }
    output.extend(played.data)
  }

  output.extend(@play([anchor]).data)
  if @could_be_cut(ahead, anchor) { @may_be_cut = true }
  @tracker.pass(anchor)
}

// Plays the first of them that passes, or else that has a mark, or else just the first, if any.
fn Deframer.play_likeliest(self, choices: [Frame]) -> Played {
  for frame in choices {
    played = @play([frame])
    if played.passes[0] { return played }
  }

  best = choices.find_where(frame => frame.sighting is not :missing) else 0
  @play(choices[best..].first_items(1))
}
