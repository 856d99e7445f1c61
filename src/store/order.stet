// One category's rotation order.
pub module

import ./names { Song }

// Scheduling a song doesn't take it out of the order, so whenever the power fails, the unaired
// songs are at the front already.
pub type Order { pub readonly songs: List<Song> = [] }
  claim every song in @songs { @songs.count_of(song) == 1 }

pub fn Order.new() -> Order { Order {} }

// Returns the first `count` songs that aren't in `skipped`, or as many as there are.
pub fn Order.first_songs(self, count: Size, skipped: Map<Song, Int>) -> List<Song> {
  claim result == @songs.filter(song => not skipped.has(song)).first_items(count)

  var found = List<Song>()
  for song in @songs {
    if found.size == count { break }
    if not skipped.has(song) { found.push(song) }
  }

  found
}

pub fn Order.add(edit self, song: Song) {
  proved require not @songs.has(song)
  claim @songs == old @songs + [song]

  @songs.push(song)
}

pub fn Order.insert(edit self, songs: [Song], index: Size) {
  proved require index <= @songs.size
  proved require every song in songs { songs.count_of(song) == 1 and not @songs.has(song) }
  claim @songs == (old @songs)[..index] + songs + (old @songs)[index..]

  behind = @songs.split_off(index)
  @songs.extend(songs)
  @songs.append(behind)
}

pub fn Order.remove(edit self, song: Song) {
  proved require @songs.has(song)
  claim @songs == (old @songs).filter(other => other != song)

  at = @songs.find(song) else panic("the song is in this order")
  _ = @songs.remove(at)
}

// Returns the songs that would be behind `song` if it were moved to `index`. If that's toward the
// front, the song itself is among them.
pub fn Order.behind(self, song: Song, index: Size) -> [Song] {
  proved require @songs.has(song) and index < @songs.size
  claim every other: Song {
    other == song or result.has(other) == @songs.filter(rest => rest != song)[index..].has(other)
  }

  at = @songs.find(song) else panic("the song is in this order")
  proof without_one(@songs, at, song)

  if at < index { @songs[index + 1..] } else { @songs[index..] }
}

pub proof fn without_one(songs: [Song], at: Size, gone: Song) {
  require songs.get(at) == gone and songs.count_of(gone) == 1
  claim songs.filter(song => song != gone) == songs[..at] + songs[at + 1..]
}

pub fn Order.move_to(edit self, song: Song, index: Size) {
  proved require @songs.has(song) and index < @songs.size
  claim is_permutation(@songs, old @songs)
  claim @songs.get(index) == song
  claim @songs.filter(other => other != song) == (old @songs).filter(other => other != song)

  at = @songs.find(song) else panic("the song is in this order")
  _ = @songs.remove(at)
  prove @songs == (old @songs).filter(other => other != song)
  spec rest = @songs
  @songs.insert(index, song)
  prove @songs == rest[..index] + [song] + rest[index..]
  proof filter_join(rest[..index] + [song], rest[index..], other => other != song)
  proof filter_join(rest[..index], [song], other => other != song)
  proof filter_join(rest[..index], rest[index..], other => other != song)
  proof filter_all(rest, other => other != song)
}

pub fn Order.send_back(edit self, song: Song) {
  proved require @songs.has(song)
  claim @songs == (old @songs).filter(other => other != song) + [song]

  @remove(song)
  @add(song)
}
