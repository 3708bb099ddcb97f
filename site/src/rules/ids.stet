// Returns a number that isn't a key of `used`. It may be that of something that was removed, so a
// removal has to take every mention of its id with it.
pub fn unused_id<T>(used: Map<Int, T>) -> Int {
  claim not used.has(result)

  var id: Int = used.size + 1
  while used.has(id) { id += 1 }
  id
}
