// Finds where each frame of a recording begins, as its cells arrive.
//
// A mark is looked for only within a slip of where the last one puts it, and says how long its
// frame is. So within the limits on slips and flips, no cells of a frame are ever taken for a mark.
import ./frames { Framing }
import ./marks { DataSize, Found, Kind, max_slip }

// `start` is a place in the tracker's cells.
pub data Frame { number: Size, start: Size, size: DataSize }

pub type Ending = exact | cut_short | past_end(bytes: Size)

pub type Tracker {
  pub readonly framing: Framing,
  // What's still needed of the recording, which has had `received` bytes so far.
  pub readonly cells: List<u8> = [],
  received: Size = 0,
  // The frames so far, and where in `cells` the next mark should begin.
  count: Size = 0,
  at: Size = 0,
  pub readonly has_found_mark: Bool = false,
  // The bytes that the recording should have, once its last frame is found.
  whole_size: Size? = none,
}

// The first mark should begin at cell `start`, which is after any leader.
pub fn Tracker.new(take framing: Framing, start: Size = 0) -> Tracker {
  Tracker { framing, at: start }
}

// Returns the next frames, whose cells are kept until the next call. The final one may be cut.
pub fn Tracker.add(edit self, more: [u8], is_final: Bool) -> List<Frame> {
  @received += more.size
  if @whole_size is not none { return [] }

  passed = min(max(@at - @framing.period() / 2, 0) / 8, @cells.size)
  @cells.remove_range(0, passed)
  @at -= 8 * passed
  @cells.extend(more)

  // It waits for all that it might look at, so that how the cells are divided makes no difference.
  needed = if is_final {
    @framing.marks.length(:full)
  } else {
    2 * @framing.period() + @framing.marks.length(:last)
  }

  var found = List<Frame>()
  while @whole_size is none and @at + needed <= 8 * @cells.size { found.push(@next_frame()) }
  found
}

pub fn Tracker.has_found_end(self) -> Bool { @whole_size is not none }

// This is known once the final cells have been added.
pub fn Tracker.ending(self) -> Ending {
  size = @whole_size else return :cut_short
  if @received < size {
    :cut_short
  } else if @received > size {
    :past_end(@received - size)
  } else {
    :exact
  }
}

fn Tracker.next_frame(edit self) -> Frame {
  found = @find_mark()
  if found is not none { @has_found_mark = true }

  // With nothing to go by, it's taken that no cell has slipped.
  mark = found
    else Found { kind: :full, end: @at + @framing.marks.length(:full), size: @framing.frame_size }
  @at = mark.end + @framing.frame_length(mark.size)
  if mark.kind is :last {
    end = @framing.marks.find_near(@cells, @at, :end, 0)?.end
      else (@at + @framing.marks.length(:end))
    @whole_size = @received - @cells.size + end.ceil_div(8)
  }

  @count += 1
  Frame { number: @count - 1, start: mark.end, size: mark.size }
}

fn Tracker.find_mark(self) -> Found? {
  // One sign is too little to go by in a file that may have no marks, since it's tried so often.
  if @has_found_mark or @count == 0 {
    if (@find_near(@at, :full) else @find_near(@at, :last)) is some(mark) { return mark }
  }

  // Only damage that's beyond the limits leads here.
  @search(:full) else @search(:last) else @infer_last_mark()
}

fn Tracker.find_near(self, at: Size, kind: Kind) -> Found? {
  mark = try @framing.marks.find_near(@cells, at, kind, @framing.frame_size)
  if mark.is_guess { Found { ..mark, size: @infer_size(mark.end) else mark.size } } else { mark }
}

// A mark that's further off than half a frame is more likely another frame's.
fn Tracker.search(self, kind: Kind) -> Found? {
  reach = @framing.period() / 2
  @find_near(try @framing.marks.search(@cells, max(@at - reach, 0), @at + reach, kind), kind)
}

// If the recording's end mark is less than a frame away, the missing mark was the last frame's.
fn Tracker.infer_last_mark(self) -> Found? {
  end = @at + @framing.marks.length(:last)
  Found { kind: :last, end, size: try @infer_size(end) }
}

// The size of a frame that fills the room from cell `start` to an end mark at the end of the file.
fn Tracker.infer_size(self, start: Size) -> DataSize? {
  room = 8 * @cells.size - @framing.marks.length(:end) - start
  if not (0 < room <= @framing.frame_length(@framing.frame_size) + max_slip) { return none }

  _ = try @find_near(start + room, :end)
  var size: DataSize = @framing.frame_size
  while size > 0 and @framing.frame_length(size) > room { size -= 1 }
  size
}

// Whether the marks on both sides of a frame show that it has no data.
pub fn Tracker.is_marked_empty(self, frame: Frame) -> Bool {
  @framing.marks.says_empty(@cells, frame.start)
    and @find_near(frame.start + @framing.frame_length(0), :end) is not none
}
