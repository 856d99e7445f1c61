// One category's rotation order.
pub module

import ./names { Song }

// The order is the scheduled songs followed by the waiting ones. Scheduling a song doesn't take it
// out of the order, so whenever the power fails, the unaired songs are at the front already.
pub type Order { pub readonly scheduled: List<Song> = [], pub readonly waiting: List<Song> = [] }
  claim every song in @scheduled + @waiting { (@scheduled + @waiting).count_of(song) == 1 }

// A scheduled song on its way out of the hour. It's in neither list, so dropping it would lose the
// song: it has to end in `finish_as_played` or `return_to_front`.
unique type Slot { song: Song } must finish

pub fn Order.new() -> Order { Order {} }

pub spec fn Order.sequence(self) -> [Song] { @scheduled + @waiting }

pub fn Order.songs(self) -> List<Song> {
  claim result == @sequence()

  @scheduled + @waiting
}

pub fn Order.get(self, index: Size) -> Song? {
  claim result == @sequence().get(index)

  if index < @scheduled.size { @scheduled[index] } else { @waiting.get(index - @scheduled.size) }
}

pub fn Order.add(edit self, song: Song) {
  proved require not @sequence().has(song)
  claim @scheduled == old @scheduled and @waiting == old @waiting + [song]

  @waiting.push(song)
}

pub fn Order.remove(edit self, song: Song) {
  proved require @scheduled.is_empty()
  claim @scheduled.is_empty() and @waiting == (old @waiting).filter(other => other != song)

  @waiting.retain(other => other != song)
}

pub fn Order.move_to(edit self, song: Song, index: Size) {
  proved require @scheduled.is_empty() and @waiting.has(song) and index < @waiting.size
  claim @scheduled.is_empty() and is_permutation(@waiting, old @waiting)
  claim @waiting.get(index) == song
  claim @waiting.filter(other => other != song) == (old @waiting).filter(other => other != song)

  at = @waiting.find(song) else panic("the song is in this order")
  _ = @waiting.remove(at)
  prove @waiting == (old @waiting).filter(other => other != song)
  spec rest = @waiting
  @waiting.insert(index, song)
  prove @waiting == rest[..index] + [song] + rest[index..]
  proof filter_join(rest[..index] + [song], rest[index..], other => other != song)
  proof filter_join(rest[..index], [song], other => other != song)
  proof filter_join(rest[..index], rest[index..], other => other != song)
  proof filter_all(rest, other => other != song)
}

// Schedules the first `count` songs of the order, in place of any that were scheduled.
pub fn Order.schedule(edit self, count: Size) {
  require count <= @scheduled.size + @waiting.size
  claim @sequence() == (old self).sequence() and @scheduled == @sequence()[..count]

  @return_unaired()
  rest = @waiting.split_off(count)
  @scheduled = replace(edit @waiting, rest)
}

// Moves a scheduled song to the back. Returns false if the song isn't scheduled.
pub fn Order.confirm(edit self, song: Song) -> Bool {
  claim result == (old @scheduled).has(song)
  claim @scheduled == (old @scheduled).filter(other => other != song)
  claim @waiting == if result { old @waiting + [song] } else { old @waiting }

  at = @scheduled.find(song) else return false
  @finish_as_played(@take_slot(at))
  true
}

pub fn Order.return_unaired(edit self) {
  claim @scheduled.is_empty() and @waiting == (old self).sequence()

  // The last goes first, so that each lands ahead of those that were scheduled after it.
  while not @scheduled.is_empty() { @return_to_front(@take_slot(@scheduled.size - 1)) }
}

fn Order.take_slot(edit self, at: Size) -> Slot { Slot { song: @scheduled.remove(at) } }

fn Order.finish_as_played(edit self, take slot: Slot) {
  proved require not @sequence().has(slot.song)

  Slot { song } = take slot
  @waiting.push(song)
}

fn Order.return_to_front(edit self, take slot: Slot) {
  proved require not @sequence().has(slot.song)

  Slot { song } = take slot
  @waiting.insert(0, song)
}
