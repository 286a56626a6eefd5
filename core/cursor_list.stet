// A list that's searched by bisection, and edited at a cursor between two items.
//
// It's for the edges under the sweep line, whose order depends on where the line is, so they have
// no fixed key for a sorted map. It's kept in chunks so that an edit moves only a few items.

const max_chunk_size = 64

// The cursor is just before chunks[chunk][offset]. It's at the end of a chunk only in the last one,
// and a chunk is empty only if there's no other.
pub type CursorList<T: Plain> { chunks: List<List<T>>, chunk: Int, offset: Int }

pub fn CursorList.new() -> CursorList<T> { CursorList { chunks: [[]], chunk: 0, offset: 0 } }

pub spec fn CursorList.all(self, passes: fn(T) -> Bool) -> Bool {
  every items in @chunks {
    every item in items { passes(item) }
  }
}

// Puts the cursor after the items that pass a test, all of which have to come before the others.
pub fn CursorList.move_past(edit self, passes: fn(T) -> Bool) {
  @chunk = @chunks[..@chunks.size - 1].partition_point(items => passes(items[items.size - 1]))
  @offset = @chunks[@chunk].partition_point(item => passes(item))
}

pub fn CursorList.next(self) -> T? { @chunks[@chunk].get(@offset) }

pub fn CursorList.previous(self) -> edit T? {
  if @offset > 0 { return @chunks[@chunk][@offset - 1] }
  if @chunk == 0 { return none }
  @chunks[@chunk - 1][@chunks[@chunk - 1].size - 1]
}

pub fn CursorList.remove_next(edit self) {
  _ = @chunks[@chunk].remove(@offset)
  if @chunks[@chunk].is_empty() and @chunks.size > 1 {
    _ = @chunks.remove(@chunk)
    if @chunk == @chunks.size {
      @chunk -= 1
      @offset = @chunks[@chunk].size
    }
  }

  @settle()
}

// Adds an item just before the cursor. It's inline because the sweep calls it for every edge.
pub inline fn CursorList.insert(edit self, item: T) {
  @chunks[@chunk].insert(@offset, item)
  @offset += 1
  if @chunks[@chunk].size > max_chunk_size {
    second_half = @chunks[@chunk].split_off(max_chunk_size / 2)
    @chunks.insert(@chunk + 1, second_half)
  }

  @settle()
}

// Moves a cursor that has run off the end of its chunk to the same place in the next one.
fn CursorList.settle(edit self) {
  if @offset >= @chunks[@chunk].size and @chunk + 1 < @chunks.size {
    @offset -= @chunks[@chunk].size
    @chunk += 1
  }
}
