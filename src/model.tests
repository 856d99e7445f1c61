// A plain model of the command, which main.tests compares with the real one.

// With so few names, steps often meet on the same song.
pub type SongName = a | b | c | d | x | y
pub type CategoryName = gold | hits

pub type Step =
  | add(SongName, CategoryName)
  | retire(SongName)
  | move(SongName, position: Few)
  | schedule(CategoryName, more: [CategoryName?; 3])
  | confirm(SongName, is_for_last_hour: Bool)
  | end_hour
  | power_cut

pub type Few = Int where 0 <= it <= 4

// The spec's rules, on one plain list. A category's order is the songs in it that have that
// category.
pub data Model {
  songs: List<(SongName, CategoryName)> = [
    (:a, :hits),
    (:b, :hits),
    (:c, :hits),
    (:x, :gold),
    (:y, :gold),
  ],
  hour: Int = 0,
  unaired: List<SongName> = [],
  plays: List<(Int, SongName)> = [],
}

fn Model.order(self, category: CategoryName) -> List<SongName> {
  @songs.filter(entry => entry.1 == category).map(entry => entry.0)
}

fn Model.category_of(self, song: SongName) -> CategoryName? {
  (try @songs.first_where(entry => entry.0 == song)).1
}

fn Model.send_back(edit self, song: SongName, category: CategoryName) {
  @songs.retain(entry => entry.0 != song)
  @songs.push((song, category))
}

// Returns what the command prints, or none if it's refused.
pub fn Model.perform(edit self, step: Step) -> Text? {
  if step is :add(_, _) | :retire(_) | :move(_, _) and not @unaired.is_empty() { return none }

  match step {
    :add(song, category) => {
      if @category_of(song) is not none { return none }
      @songs.push((song, category))
    }
    :retire(song) => {
      _ = try @category_of(song)
      @songs.retain(entry => entry.0 != song)
    }
    :move(song, position) => {
      category = try @category_of(song)
      var order = @order(category).filter(other => other != song)
      if position < 1 or position > order.size + 1 { return none }
      order.insert(position - 1, song)
      for other in order { @send_back(other, category) }
    }
    :schedule(first, more) => {
      var picks = List<SongName>()
      for category in clock_of(first, more) {
        picks.push(try @order(category).first_where(song => not picks.has(song)))
      }

      @hour += 1
      @unaired = picks
      return @unaired.map(song => "{@hour} {song.name}\n").join("")
    }
    :confirm(song, is_for_last_hour) => {
      if @plays.has((@hour - Int(is_for_last_hour), song)) { return "already confirmed\n" }
      if is_for_last_hour or not @unaired.has(song) { return none }
      @unaired.retain(other => other != song)
      @plays.push((@hour, song))
      @send_back(song, try @category_of(song))
      return "confirmed\n"
    }
    :end_hour => @unaired = []
    :power_cut => {}
  }

  ""
}

pub fn Model.listing(self) -> Text {
  var text = ""
  for category in CategoryName.all {
    for index, song in @order(category) {
      if index == 0 { text.add("{category.name}\n") }
      mark = if @unaired.has(song) { " (scheduled)" } else { "" }
      text.add("  {index + 1}. {song.name}{mark}\n")
    }
  }

  text
}

fn clock_of(first: CategoryName, more: [CategoryName?]) -> List<CategoryName> {
  [first] + more.filter_map(category => category)
}

pub fn command_for(step: Step, hour: Int) -> Text? {
  match step {
    :add(song, category) => "add {category.name} {song.name}"
    :retire(song) => "retire {song.name}"
    :move(song, position) => "move {song.name} {position}"
    :schedule(first, more) =>
      "schedule {clock_of(first, more).map(category => category.name).join(" ")}"
    :confirm(song, is_for_last_hour) => "confirm {hour - Int(is_for_last_hour)} {song.name}"
    :end_hour => "end-hour"
    :power_cut => none
  }
}
