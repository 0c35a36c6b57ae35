// Finds the way again, when the marks have led to a frame that fails its check. These are steps 3
// and 4 of the method at the top of deframing.stet.
//
// `ahead` has the frames that the marks lead to, from the failed one on, as far as an anchor is
// looked for. `passes` says which of them pass their checks.
part of deframing

// The most frames in a row that lost wire may have harmed.
const max_harmed = 16

// How far an anchor is looked for, past where the tracker expects its next mark. The first intact
// frame is at most `max_harmed` periods after the first harmed one. One more period allows for a
// frame that fails just before those, and another for slips that have gained cells.
fn Deframer.reach(self) -> Size {
  (max_harmed + 2) * @tracker.framing.period() + @tracker.junk_room()
}

// Moves on past an anchor, and returns the data from the failed frame to there. If there's no
// anchor, it stays at the failed frame.
fn Deframer.recover(edit self, ahead: [Frame], passes: [Bool]) -> List<u8>? {
  if @tracker.is_at_start() {
    return @bridge(ahead, try @find_start(ahead, passes), earliest: 0)
  }

  // A witness shows that no wire was lost, whatever the frames before it may imitate.
  if witness(ahead, passes) is not none { return none }

  anchor = try @find_after_loss(ahead)
  @bridge(ahead, anchor, @earliest(ahead[0]))
}

// The first frame that passes as it's numbered, if marks that are all in their places lead to it.
fn witness(ahead: [Frame], passes: [Bool]) -> Frame? {
  for at, frame in ahead {
    if frame.sighting is not :in_place { return none }
    if passes[at] { return frame }
  }

  none
}

// No frame has been settled yet, so the failed one may be junk. The anchor is one of a recording's
// first frames, and may be anywhere from the file's first cell on.
fn Deframer.find_start(self, ahead: [Frame], passes: [Bool]) -> Frame? {
  // Even a witness may have intact frames before it, if as much junk came first as wire was lost.
  // Junk can only give those lower numbers than their places call for.
  if witness(ahead, passes) is some(later) {
    return @first_anchor(ahead, 0, later.expected, by_place => (0, min(by_place, max_harmed)))
      else later
  }

  @first_anchor(ahead, 0, ahead[0].expected + @reach(), _ => (0, max_harmed))
    else @as_last(ahead[0])
}

// The recording is under way, so the anchor comes after the frames that have been settled. Lost
// wire can only give it a higher number than its place calls for.
fn Deframer.find_after_loss(edit self, ahead: [Frame]) -> Frame? {
  failed = ahead[0]
  start = max(@earliest(failed), @searched - @tracker.dropped())
  end = failed.expected + @reach()
  anchor = @first_anchor(ahead, start, end, by_place => (by_place, by_place + max_harmed))
  @searched = @tracker.dropped() + (anchor?.expected else end)
  anchor else @as_last(failed)
}

// The first cell that can belong to this frame or a later one, once the recording is under way.
fn Deframer.earliest(self, failed: Frame) -> Size {
  leeway = if failed.sighting is :in_place { max_slip } else { @tracker.framing.period() / 2 }
  max(failed.expected - leeway, 0)
}

// The first anchor whose mark begins from cell `start` up to `end`. `numbers` is given the number
// that a frame's place calls for, and returns the lowest and the highest to try.
fn Deframer.first_anchor(
  self,
  ahead: [Frame],
  start: Size,
  end: Size,
  numbers: fn(Int) -> (Int, Int),
) -> Frame? {
  (failed, period) = (ahead[0], @tracker.framing.period())
  var anchor: Frame? = none
  for kind in [Kind.full, :last] {
    var next = start
    while @tracker.search(kind, next, anchor?.expected else end) is some(frame) {
      by_place = failed.number + (frame.expected - failed.expected + period / 2) / period
      (lowest, highest) = numbers(by_place)
      if @renumbered(frame, lowest, highest) is some(found) and not @is_imitation(ahead, found) {
        anchor = found
        break
      }

      next = frame.expected + 1
    }
  }

  anchor
}

// The failed frame as the recording's last, if it passes as that. The last mark may be wiped out,
// and an imitation of another have been taken for it.
fn Deframer.as_last(self, failed: Frame) -> Frame? {
  last = try @tracker.infer_last(failed.number, failed.expected)
  @renumbered(last, failed.number, failed.number)
}

// The frame with the number that makes it pass, if one from `lowest` to `highest` does.
fn Deframer.renumbered(self, frame: Frame, lowest: Size, highest: Int) -> Frame? {
  var aligned = List<u8>(), checked = List<u8>()
  @read(frame, edit aligned, edit checked)
  for number in lowest..=highest {
    if @passes(Frame { ..frame, number }, checked) { return Frame { ..frame, number } }
  }

  none
}

// The frame that has all of a short one inside it, if every mark up to there is in its place.
fn Deframer.holder(self, ahead: [Frame], inner: Frame) -> Frame? {
  for frame in ahead {
    if frame.sighting is not :in_place or frame.start >= inner.start { return none }
    if inner.end + max_slip < frame.end { return frame }
  }

  none
}

// Whether it's only the data of a frame that has its own marks on both sides.
fn Deframer.is_imitation(self, ahead: [Frame], inner: Frame) -> Bool {
  @holder(ahead, inner) is some(outer) and @tracker.is_closed(outer)
}

// Whether the file could as well have been cut inside a frame, just after an imitation of the
// anchor. That can't be said of an anchor with a later number, since any short knot looks like it.
fn Deframer.could_be_cut(self, ahead: [Frame], anchor: Frame) -> Bool {
  outer = @holder(ahead, anchor) else return false
  anchor.number <= outer.number
    and outer.end + @tracker.framing.marks.length(:end) > 8 * @tracker.cells.size
}

// Moves on past the anchor. Returns the data of the frames before it, which are looked for no
// further back than cell `earliest`, and then its own.
fn Deframer.bridge(edit self, ahead: [Frame], anchor: Frame, earliest: Size) -> List<u8> {
  (first, size) = (ahead[0].number, @tracker.framing.frame_size)

  // Each may be where the anchor puts it, or where the marks before it do.
  var places = List.filled(anchor.number - first, List<Frame>()), later = anchor
  while later.number > first and @tracker.before(later, earliest) is some(frame) {
    places[frame.number - first].push(frame)
    later = frame
  }

  for at, frame in ahead.first_items(places.size) {
    if frame.kind is :full and frame.start < anchor.expected { places[at].push(frame) }
  }

  var output = List<u8>()
  for at, choices in places {
    var played = @play_likeliest(choices)
    played.data.grow_to(size, 0)
    if played.passes != [true] { @note(first + at, size) }
    output.extend(played.data)
  }

  output.extend(@play([anchor]).data)
  if @could_be_cut(ahead, anchor) { @may_be_cut = true }
  @tracker.pass(anchor)
  output
}

// Plays the first of them that passes, or else that has a mark, or else just the first, if any.
fn Deframer.play_likeliest(self, choices: [Frame]) -> Played {
  for frame in choices {
    played = @play([frame])
    if played.passes[0] { return played }
  }

  best = choices.find_where(frame => frame.sighting is not :missing) else 0
  @play(choices[best..].first_items(1))
}
