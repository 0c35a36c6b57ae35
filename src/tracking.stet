// Finds where each frame of a recording begins, by its marks alone, as the cells arrive. The method
// that this is part of is at the top of deframing.stet.
//
// A mark says how long its frame is, and so where the next mark should be. That one is looked for
// within a slip of there first. Within the limits on slips and flips it's found, so no cells of a
// frame are taken for a mark. Otherwise it's looked for up to half a frame either way, and if that
// fails too, the frame is read from where it should have been.
import ./frames { Framing }
import ./leader
import ./marks { DataSize, Found, Kind, max_slip }

// Whether a mark is within a slip of where it was expected.
pub type Sighting = in_place | elsewhere | missing

// Its mark should have begun at `expected`, and the next should begin at `end`. Those and `start`
// are places in the tracker's cells, which hold until more are added.
pub data Frame {
  number: Size,
  kind: Kind,
  expected: Int,
  sighting: Sighting,
  start: Size,
  end: Size,
  size: DataSize,
}

pub type Ending = exact | cut_short | past_end(bytes: Size)

pub type Tracker {
  pub readonly framing: Framing,
  // What's still needed of the recording, which has had `received` bytes so far.
  pub readonly cells: List<u8> = [],
  received: Size = 0,
  is_final: Bool = false,
  // The recording should begin within this many bytes, and nothing is done until they have come.
  start_room: Size,
  has_begun: Bool = false,
  // The frames that have been passed, and where in `cells` the next mark should begin.
  count: Size = 0,
  at: Size = 0,
  has_passed_mark: Bool = false,
  // The bytes that the recording should have, once its last frame is passed.
  whole_size: Size? = none,
}

// It has room for the longest leader, and a mark.
pub const max_start = 1 << 20

pub fn Tracker.new(take framing: Framing, start_room: Size = max_start) -> Tracker {
  Tracker { framing, start_room }
}

pub fn Tracker.add(edit self, more: [u8], is_final: Bool) {
  @received += more.size
  @is_final = is_final
  if @has_found_end() { return }

  // All is kept until the first frame is settled, since it may be anywhere. After that, a search
  // goes back half a period at most, and `before` may read a mark that ends there. That can come to
  // more than one period if frames are small, so two are kept.
  if not @is_at_start() {
    passed = min(max(@at - 2 * @framing.period(), 0) / 8, @cells.size)
    @cells.remove_range(0, passed)
    @at -= 8 * passed
  }

  @cells.extend(more)
  if not @has_begun and (is_final or @cells.size >= @start_room) {
    @at = leader.length(@framing, @cells.first_items(@start_room))
    @has_begun = true
  }
}

// Whether no frame has been passed, so that where the recording begins is still a guess.
pub fn Tracker.is_at_start(self) -> Bool { @count == 0 }

// How many cells of junk there may be before the next frame.
pub fn Tracker.junk_room(self) -> Size {
  if @is_at_start() { 8 * @start_room } else { 0 }
}

// The cells that came before those that are kept.
pub fn Tracker.dropped(self) -> Size { 8 * (@received - @cells.size) }

// The last cell at which it can expect a mark, and have all that it might look at. It waits for
// that, so that how the cells are divided makes no difference. A mark may be found half a period
// late, and then its frame and the next mark are read. Two periods cover that, with two marks of
// the longest kind. They also keep `infer_size` from taking a chunk's end for the file's.
fn Tracker.horizon(self) -> Int {
  if @is_final { return 8 * @cells.size - @framing.marks.length(:full) }
  if not @has_begun { return -1 }
  8 * @cells.size - 2 * (@framing.period() + @framing.marks.length(:last))
}

// Whether no more cells will make a difference up to this one.
pub fn Tracker.can_see(self, at: Int) -> Bool { @is_final or at <= @horizon() }

// The next frames, whose marks are expected within this many cells. It stays where it is, and gives
// none until it can see `fewest` cells ahead. The final frame may be cut.
pub fn Tracker.look_ahead(self, fewest: Size, most: Size) -> List<Frame> {
  var found = List<Frame>(), at = @at, has_found_mark = @has_passed_mark
  if @has_found_end() or not @can_see(at + fewest) { return found }

  end = min(at + most, @horizon())
  while at <= end {
    frame = @follow(@count + found.size, at, has_found_mark)
    found.push(frame)
    if frame.kind is :last { break }

    at = frame.end
    if frame.sighting is not :missing { has_found_mark = true }
  }

  found
}

// Moves on to the mark after this frame.
pub inline fn Tracker.pass(edit self, frame: Frame) {
  (@count, @at) = (frame.number + 1, frame.end)
  if frame.sighting is not :missing { @has_passed_mark = true }
  if frame.kind is :last {
    end = @find_near(@at, :end)?.end else (@at + @framing.marks.length(:end))
    @whole_size = (@dropped() + end).ceil_div(8)
  }
}

// Adds cells, and passes every frame that the marks lead to, without checking any.
pub fn Tracker.skim(edit self, more: [u8], is_final: Bool) {
  @add(more, is_final)
  for frame in @look_ahead(0, 8 * @cells.size) { @pass(frame) }
}

// Once the final frames are passed, this takes in the few cells that are left after them.
pub fn Tracker.has_found_mark(self) -> Bool {
  @has_passed_mark
    or @is_final and @search_any(max(@at - @framing.period() / 2, 0), @horizon()) is not none
}

pub fn Tracker.has_found_end(self) -> Bool { @whole_size is not none }

// This is known once the final cells have been added, and their frames passed.
pub fn Tracker.ending(self) -> Ending {
  size = @whole_size else return :cut_short
  if @received < size {
    :cut_short
  } else if @received > size {
    :past_end(@received - size)
  } else {
    :exact
  }
}

// Whether the mark after a frame is in its place.
pub fn Tracker.is_closed(self, frame: Frame) -> Bool {
  mark = if frame.kind is :last { @find_near(frame.end, :end) } else { @find_in_place(frame.end) }
  mark is not none
}

// The frame before this one, as it should be, if that begins at cell `earliest` or later.
pub fn Tracker.before(self, frame: Frame, earliest: Size) -> Frame? {
  at = frame.start - @framing.marks.length(frame.kind) - @framing.period()
  if at + @framing.marks.length(:full) < earliest { return none }

  number = frame.number - 1
  if at >= 0 and @find_near(at, :full) is some(mark) { return @after(mark, number, at, :in_place) }

  @assume(number, at)
}

// The first frame whose mark is of this kind, and begins from cell `start` up to `end`. Marks have
// no numbers, so it's given 0.
pub fn Tracker.search(self, kind: Kind, start: Size, end: Int) -> Frame? {
  at = try @framing.marks.search(@cells, start, end.clamp(0, 8 * @cells.size), kind)
  @after(try @find_near(at, kind), 0, at, :elsewhere)
}

// If the recording's end mark is less than a frame away, the mark at `at` was the last frame's.
pub fn Tracker.infer_last(self, number: Size, at: Size) -> Frame? {
  end = at + @framing.marks.length(:last)
  @after(Found { kind: :last, end, size: try @infer_size(end) }, number, at, :elsewhere)
}

inline fn Tracker.after(
  self,
  mark: Found,
  number: Size,
  expected: Int,
  sighting: Sighting,
) -> Frame {
  end = mark.end + @framing.frame_length(mark.size)
  Frame { number, kind: mark.kind, expected, sighting, start: mark.end, end, size: mark.size }
}

fn Tracker.follow(self, number: Size, at: Size, has_found_mark: Bool) -> Frame {
  // One sign is too little to go by in a file that may have no marks, since it's tried so often.
  if (has_found_mark or number == 0) and @find_in_place(at) is some(mark) {
    return @after(mark, number, at, :in_place)
  }

  // Only damage that's beyond the limits leads here. A mark that's further off than half a frame is
  // more likely another frame's.
  (start, end) = (max(at - @framing.period() / 2, 0), at + @framing.period() / 2)
  if @search_any(start, end) is some(frame) { return Frame { ..frame, number, expected: at } }

  @infer_last(number, at) else @assume(number, at)
}

fn Tracker.search_any(self, start: Size, end: Int) -> Frame? {
  @search(:full, start, end) else @search(:last, start, end)
}

// With nothing to go by, it's taken that no cell has slipped.
fn Tracker.assume(self, number: Size, at: Int) -> Frame {
  mark = Found { kind: :full, end: at + @framing.marks.length(:full), size: @framing.frame_size }
  @after(mark, number, at, :missing)
}

fn Tracker.find_in_place(self, at: Size) -> Found? {
  @find_near(at, :full) else @find_near(at, :last)
}

fn Tracker.find_near(self, at: Size, kind: Kind) -> Found? {
  var mark = try @framing.marks.find_near(@cells, at, kind, @framing.frame_size)
  if mark.is_guess { mark.size = @infer_size(mark.end) else mark.size }
  if not @is_stray(mark) { return mark }
  @find_near(mark.end - @framing.marks.length(:full), :full) else Found { ..mark, kind: :full }
}

// Whether it's a last mark from some junk, which ends about where a full frame begins. That frame
// would pass its check as the last, but it has a mark of its own, or another frame comes after it.
fn Tracker.is_stray(self, mark: Found) -> Bool {
  if mark.kind is not :last or mark.size < @framing.frame_size { return false }

  (own, next) =
    (mark.end - @framing.marks.length(:full), mark.end + @framing.frame_length(mark.size))
  @framing.marks.search(@cells, own - max_slip, own + max_slip + 1, :full) is not none
    or [Kind.full, :last].any(kind => @framing.marks.find_near(@cells, next, kind, 0) is not none)
}

// The size of a frame that fills the room from cell `start` to an end mark at the end of the file.
fn Tracker.infer_size(self, start: Size) -> DataSize? {
  room = 8 * @cells.size - @framing.marks.length(:end) - start
  if not (0 < room <= @framing.frame_length(@framing.frame_size) + max_slip) { return none }

  _ = try @find_near(start + room, :end)
  var size: DataSize = @framing.frame_size
  while size > 0 and @framing.frame_length(size) > room { size -= 1 }
  size
}
