// Runs of up to 255 items are long enough to split chunks, and to empty them.
type Step = move_to(u16) | insert(u8) | remove(u8)
type Steps = List<Step> where it.size <= 30

test "it agrees with a plain list and an index" (steps: Steps) {
  var list = CursorList<Int>.new(), model = List<Int>(), cursor = 0, made = 0
  for step in steps {
    match step {
      :move_to(place) => {
        cursor = Int(place) % (model.size + 1)
        passed = Set.of(model[..cursor])
        list.move_past(item => passed.has(item))
      }
      :insert(count) => for _ in 0..count {
        list.insert(made)
        model.insert(cursor, made)
        cursor += 1
        made += 1
        expect list.previous() == model.get(cursor - 1) and list.next() == model.get(cursor)
      }
      :remove(count) => for _ in 0..min(Int(count), model.size - cursor) {
        list.remove_next()
        _ = model.remove(cursor)
        expect list.previous() == model.get(cursor - 1) and list.next() == model.get(cursor)
      }
    }

    expect list.previous() == model.get(cursor - 1) and list.next() == model.get(cursor)
    expect list.chunks.flat_map(items => items) == model
  }
}
