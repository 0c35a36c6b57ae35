// Finds the way again, when the marks have led to a frame that fails its check.
//
// Marks can't tell how much wire was lost, but a frame's check covers its number. So the next frame
// that passes, under any number that it could have, is an anchor: it shows where all those around
// it belong. Each function here is given the frames that the marks lead to, from the failed one on.
part of deframing

// The most frames in a row that lost wire may have harmed.
const max_harmed = 16

// How far an anchor is looked for, past where a failed frame's mark was expected.
fn Deframer.reach(self) -> Size { (max_harmed + 2) * @tracker.framing.period() }

// Whether marks that are in their places lead on to a frame that passes. Then no wire was lost,
// whatever the frames before it may imitate.
fn is_on_track(ahead: [Frame], passes: [Bool]) -> Bool {
  for at in 1..ahead.size {
    if ahead[at].sighting is not :in_place { return false }
    if passes[at] { return true }
  }

  false
}

fn Deframer.find_anchor(edit self, ahead: [Frame]) -> Frame? {
  failed = ahead[0]
  start = max(@earliest(failed), @searched - @tracker.dropped())
  var end = failed.expected + @reach(), anchor: Frame? = none
  for kind in [Kind.full, :last] {
    if @first_anchor(ahead, kind, start, end) is some(frame) {
      (anchor, end) = (frame, frame.expected)
    }
  }

  @searched = @tracker.dropped() + end
  if anchor is not none { return anchor }

  // The last mark may be wiped out, and an imitation of another have been taken for it.
  last = try @tracker.infer_last(failed.number, failed.expected)
  @renumbered(last, failed.number, failed.number)
}

// The first cell that can belong to this frame or a later one.
fn Deframer.earliest(self, failed: Frame) -> Size {
  leeway = if failed.sighting is :in_place { max_slip } else { @tracker.framing.period() / 2 }
  max(failed.expected - leeway, 0)
}

// Of those whose marks are of this kind, and begin from cell `start` up to `end`.
fn Deframer.first_anchor(self, ahead: [Frame], kind: Kind, start: Size, end: Size) -> Frame? {
  period = @tracker.framing.period()
  var next = start
  while @tracker.search(kind, next, end) is some(frame) {
    // Lost wire can only have brought a frame nearer.
    lowest = ahead[0].number + (frame.expected - ahead[0].expected + period / 2) / period
    if @renumbered(frame, lowest, lowest + max_harmed) is some(anchor) {
      is_imitation = @holder(ahead, anchor) is some(outer) and @tracker.is_closed(outer)
      if not is_imitation { return anchor }
    }

    next = frame.expected + 1
  }

  none
}

// The frame with the number that makes it pass, if one from `lowest` to `highest` does.
fn Deframer.renumbered(self, frame: Frame, lowest: Size, highest: Size) -> Frame? {
  var aligned = List<u8>(), checked = List<u8>()
  @read(frame, edit aligned, edit checked)
  for number in lowest..=highest {
    if @passes(Frame { ..frame, number }, checked) { return Frame { ..frame, number } }
  }

  none
}

// The frame that has all of a short one inside it, if every mark up to there is in its place.
fn Deframer.holder(self, ahead: [Frame], inner: Frame) -> Frame? {
  for frame in ahead {
    if frame.sighting is not :in_place or frame.start >= inner.start { return none }
    if inner.end <= frame.end { return frame }
  }

  none
}

// Whether the file could as well have been cut inside a frame, just after an imitation of the
// anchor. That can't be said of an anchor with a later number, since any short knot looks like it.
fn Deframer.could_be_cut(self, ahead: [Frame], anchor: Frame) -> Bool {
  outer = @holder(ahead, anchor) else return false
  anchor.number <= outer.number
    and outer.end + @tracker.framing.marks.length(:end) > 8 * @tracker.cells.size
}

// Adds the frames before the anchor to the output, and then the anchor itself.
fn Deframer.bridge(edit self, ahead: [Frame], anchor: Frame, edit output: List<u8>) {
  (first, size) = (ahead[0].number, @tracker.framing.frame_size)

  // Each may be where the anchor puts it, or where the marks before it do.
  var places = List.filled(anchor.number - first, List<Frame>()), later = anchor
  while later.number > first and @tracker.before(later, @earliest(ahead[0])) is some(frame) {
    places[frame.number - first].push(frame)
    later = frame
  }

  for at, frame in ahead.first_items(places.size) {
    if frame.kind is :full and frame.start < anchor.expected { places[at].push(frame) }
  }

  for at, choices in places {
    var played = @play_likeliest(choices)
    played.data.grow_to(size, 0)
    if played.passes != [true] { @note(first + at, size) }
    output.extend(played.data)
  }

  output.extend(@play([anchor]).data)
  if @could_be_cut(ahead, anchor) { @may_be_cut = true }
  @tracker.pass(anchor)
}

// Plays the first of them that passes, or else that has a mark, or else just the first, if any.
fn Deframer.play_likeliest(self, choices: [Frame]) -> Played {
  for frame in choices {
    played = @play([frame])
    if played.passes[0] { return played }
  }

  best = choices.find_where(frame => frame.sighting is not :missing) else 0
  @play(choices[best..].first_items(1))
}
