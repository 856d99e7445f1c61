// A plain model of the command, which model_runs.tests compares with the real one.

// With so few names, steps often meet on the same song. A torn "ab" reads as "a".
pub type SongName = a | ab | b | c | d | x | y
pub type CategoryName = gold | hits

pub type Step =
  | add(SongName, CategoryName)
  | add_soon(SongName, second: SongName?, CategoryName)
  | retire(SongName)
  | move(SongName, position: Few)
  | schedule(CategoryName, more: [CategoryName?; 3])
  | queue(CategoryName, more: [CategoryName?; 1])  // is short, so that several hours often fit
  | confirm(SongName, hours_ago: Few)
  | air(Few)  // confirms one of the songs that are still to air, so that hours often get somewhere
  | replay([Line; 3], has_last_line_ending: Bool)
  | end_oldest_hour
  | end_given_hour(hours_ago: Few)
  | why(SongName)
  | power_cut

// A line of the deck's file. `pick` is a play of one of the songs that `hour` lists.
pub type Line = pick(Few) | play(SongName, hours_ago: Few) | blank | junk

pub type Few = Int where 0 <= it <= 4

pub type Fate = waiting | aired | returned | pulled

pub data Slot { hour: Int, song: SongName, fate: Fate = :waiting }

// The spec's rules, on one plain list. A category's order is the songs in it that have that
// category.
pub data Model {
  songs: List<(SongName, CategoryName)> = [
    (:a, :hits),
    (:b, :hits),
    (:c, :hits),
    (:x, :gold),
    (:y, :gold),
  ],
  hour: Int = 0,
  slots: List<Slot> = [],  // of every hour so far
  plays: List<(Int, SongName)> = [],
  songs_when_picked: List<(SongName, CategoryName)> = [],
  waiting_when_picked: List<Slot> = [],
  retired: List<SongName> = [],
  given_up: List<Slot> = [],       // returned slots whose songs were then retired, or left behind
  retired_since: List<Slot> = [],  // slots whose songs were retired afterward
}

fn Model.order(self, category: CategoryName) -> List<SongName> {
  @songs.filter(entry => entry.1 == category).map(entry => entry.0)
}

fn Model.category_of(self, song: SongName) -> CategoryName? {
  (try @songs.first_where(entry => entry.0 == song)).1
}

fn Model.send_back(edit self, song: SongName, category: CategoryName) {
  @songs.retain(entry => entry.0 != song)
  @songs.push((song, category))
}

pub fn Model.waiting(self) -> List<Slot> { @slots.filter(slot => slot.fate == :waiting) }

fn Model.is_waiting(self, song: SongName) -> Bool { @waiting().any(slot => slot.song == song) }

// A song has priority if its latest slot hasn't aired or been given up.
fn Model.has_priority(self, song: SongName) -> Bool {
  slot = @slots.last_where(slot => slot.song == song) else return false
  slot.fate is :waiting | :returned and not @given_up.has(slot)
}

// Counts a category's songs up to the last that has priority.
fn Model.soon_index(self, category: CategoryName) -> Int {
  last = @order(category).find_last_where(song => @has_priority(song)) else return 0
  last + 1
}

fn Model.give_up(edit self, song: SongName) {
  @given_up.extend(@slots.filter(slot => slot.song == song and slot.fate == :returned))
}

fn Model.is_open(self, hour: Int) -> Bool { @waiting().any(slot => slot.hour == hour) }

fn Model.latest_slots(self) -> List<Slot> { @slots.filter(slot => slot.hour == @hour) }

fn Model.listed_slots(self) -> List<Slot> {
  if @waiting().is_empty() { @latest_slots() } else { @slots.filter(slot => @is_open(slot.hour)) }
}

// Ends the wait of each song that `is_chosen`.
fn Model.settle(edit self, fate: Fate, is_chosen: fn(Slot) -> Bool) {
  for edit slot in @slots {
    if slot.fate == :waiting and is_chosen(slot) { slot.fate = fate }
  }
}

// What a command that wasn't refused outright prints, and the lines of a deck's file that it
// refuses.
pub data Reply { stdout: Text, refused_lines: List<Int> = [] }

// Returns none if the command is refused.
pub fn Model.perform(edit self, step: Step) -> Reply? {
  match step {
    :add(song, category) => {
      if @category_of(song) is not none { return none }
      @songs.push((song, category))
    }
    :add_soon(first, second, category) => {
      songs = songs_of(first, second)
      if second == first or songs.any(song => @category_of(song) is not none) { return none }
      behind = copy @order(category)[@soon_index(category)..]
      for song in songs + behind { @send_back(song, category) }
    }
    :retire(song) => {
      _ = try @category_of(song)
      @songs.retain(entry => entry.0 != song)
      @retired.push(song)
      @give_up(song)
      @retired_since.extend(@slots.filter(slot => slot.song == song))
      @settle(:pulled, slot => slot.song == song)
    }
    :move(song, position) => {
      category = try @category_of(song)
      var order = @order(category).filter(other => other != song)
      if position < 1 or position > order.size + 1 { return none }
      order.insert(position - 1, song)
      if order[position - 1..].any(other => @is_waiting(other)) { return none }
      for index, other in order {
        if order[..index].any(ahead => not @has_priority(ahead)) { @give_up(other) }
        @send_back(other, category)
      }
    }
    :schedule(first, more) => {
      var afresh = copy self
      afresh.settle(:returned, _ => true)
      reply = try afresh.queue(clock_of(first, more))
      self = afresh
      return reply
    }
    :queue(first, more) => return @queue(clock_of(first, more))
    :confirm(song, hours_ago) => return Reply {
      stdout: "{try @confirm(@hour - hours_ago, song)}\n",
    }
    :air(index) => {
      slot = @one_of(@waiting(), index)
      return Reply { stdout: "{try @confirm(slot.hour, slot.song)}\n" }
    }
    :replay(lines, has_last_line_ending) => return @replay(lines, has_last_line_ending)
    :end_oldest_hour => if @waiting().first() is some(oldest) {
      @settle(:returned, slot => slot.hour == oldest.hour)
    }
    :end_given_hour(hours_ago) => {
      hour = @hour - hours_ago
      if hour < 1 { return none }
      @settle(:returned, slot => slot.hour == hour)
    }
    :why(song) => return Reply { stdout: try @explanation(song) }
    :power_cut => {}
  }

  Reply { stdout: "" }
}

fn Model.queue(edit self, clock: [CategoryName]) -> Reply? {
  var picks = List<SongName>()
  for category in clock {
    picks.push(
      try @order(category).first_where(song => not @is_waiting(song) and not picks.has(song))
    )
  }

  @hour += 1
  @songs_when_picked = @songs
  @waiting_when_picked = @waiting()
  for song in picks { @slots.push(Slot { hour: @hour, song }) }
  Reply { stdout: picks.map(song => "{@hour} {song.name}\n").join("") }
}

// The hour is over, it's the last that the song was scheduled for, and it wasn't retired since.
fn Model.is_late(self, hour: Int, song: SongName) -> Bool {
  slot = @slots.last_where(slot => slot.song == song) else return false
  slot.hour == hour and slot.fate == :returned and not @retired_since.has(slot)
}

fn Model.confirm(edit self, hour: Int, song: SongName) -> Text? {
  if @plays.has((hour, song)) { return "already confirmed" }
  if @waiting().has(Slot { hour, song }) {
    @settle(:returned, slot => slot.hour < hour)
  } else if not @is_late(hour, song) {
    return none
  }

  for edit slot in @slots {
    if slot.hour == hour and slot.song == song { slot.fate = :aired }
  }

  @plays.push((hour, song))
  @send_back(song, try @category_of(song))
  "confirmed"
}

fn Model.replay(edit self, lines: [Line], has_last_line_ending: Bool) -> Reply {
  var answers = List<Text>(), refused_lines = List<Int>()
  plays = lines.map(line => @play_on(line))
  for index, line in lines {
    if line is :blank { continue }

    has_no_ending = index == lines.size - 1 and not has_last_line_ending
    may_be_torn =
      has_no_ending and (@listed_slots() + @latest_slots()).any(slot => slot.song == :ab)
    if plays[index] is some((hour, song))
        and not (may_be_torn and song == :a)
        and not (has_no_ending and @is_late(hour, song))
        and @confirm(hour, song) is some(answer) {
      answers.push(answer)
    } else {
      refused_lines.push(index + 1)
    }
  }

  confirmed = answers.count(answer => answer == "confirmed")
  repeated = answers.size - confirmed
  stdout = "{confirmed} confirmed, {repeated} already confirmed, {refused_lines.size} refused\n"
  Reply { stdout, refused_lines }
}

fn Model.play_on(self, line: Line) -> (Int, SongName)? {
  match line {
    :pick(index) => {
      slot = @one_of(@listed_slots(), index)
      (slot.hour, slot.song)
    }
    :play(song, hours_ago) => (@hour - hours_ago, song)
    :blank | :junk => none
  }
}

fn Model.one_of(self, slots: [Slot], index: Few) -> Slot {
  if slots.is_empty() { Slot { hour: @hour, song: :a } } else { slots[index % slots.size] }
}

fn Model.explanation(self, song: SongName) -> Text? {
  var text = "\"{song.name}\" {@choice(song)}\n"
  if @category_of(song) is some(category) {
    text.add("It's now number {(try @order(category).find(song)) + 1} in {category.name}.\n")
  } else if @retired.has(song) {
    text.add("It's now retired.\n")
  } else {
    return none
  }

  plays = @plays.filter(play => play.1 == song)
  last = plays.last() else return "{text}It has never aired.\n"
  "{text}It has aired {plays.size.with_noun("time", "times")}, most recently in hour {last.0}.\n"
}

fn Model.choice(self, song: SongName) -> Text {
  if @hour == 0 { return "hasn't been picked: no hour has been scheduled." }

  then = Model { songs: @songs_when_picked }
  not_picked = "wasn't picked for hour {@hour}"
  if @waiting_when_picked.first_where(slot => slot.song == song) is some(slot) {
    return "{not_picked}: it was already scheduled for hour {slot.hour}."
  }

  category = then.category_of(song)
    else return "{not_picked}: it wasn't in rotation when the hour was scheduled."
  index = then.order(category).find(song) else panic("a song is in its category")
  place = "it was number {index + 1} in {category.name}"
  picks = @latest_slots()
  if picks.find_where(pick => pick.song == song) is some(slot) {
    fate = match picks[slot].fate {
      :waiting => "Its play hasn't been confirmed, so it keeps its place at the front."
      :aired => "Its play was confirmed, which moved it to the back."
      :pulled => "It was retired before it aired, which pulled it from the hour."
      :returned => "The hour ended before it aired, which returned it to the front."
    }

    return "was picked for slot {slot + 1} of hour {@hour}: {place}.\n{fate}"
  }

  slots = picks.count(pick => then.category_of(pick.song) == category)
  if slots == 0 {
    return "{not_picked}: the hour had no slot for {category.name}."
  }

  if @waiting_when_picked.any(slot => then.category_of(slot.song) == category) {
    return "{not_picked}: {place}, and the hour took the first {slots} that weren't already scheduled."
  }

  "{not_picked}: {place}, and the hour took the first {slots}."
}

pub fn Model.hour_listing(self) -> Text {
  if @hour == 0 { return "no hour has been scheduled\n" }

  var text = ""
  for hour, slots in @listed_slots().group_by(slot => slot.hour) {
    text.add("hour {hour}\n")
    for index, slot in slots {
      fate = if slot.fate == :waiting { "scheduled" } else { slot.fate.name }
      text.add("  {index + 1}. {slot.song.name} ({fate})\n")
    }
  }

  text
}

pub fn Model.listing(self) -> Text {
  var text = ""
  for category in CategoryName.all {
    for index, song in @order(category) {
      if index == 0 { text.add("{category.name}\n") }
      mark = if @is_waiting(song) { " (scheduled)" } else { "" }
      text.add("  {index + 1}. {song.name}{mark}\n")
    }
  }

  text
}

fn clock_of(first: CategoryName, more: [CategoryName?]) -> List<CategoryName> {
  [first] + more.filter_map(category => category)
}

fn songs_of(first: SongName, second: SongName?) -> List<SongName> {
  if second is some(song) { [first, song] } else { [first] }
}

pub fn Model.command_for(self, step: Step) -> Text? {
  match step {
    :add(song, category) => "add {category.name} {song.name}"
    :add_soon(first, second, category) =>
      "add --soon {category.name} {songs_of(first, second).map(song => song.name).join(" ")}"
    :retire(song) => "retire {song.name}"
    :move(song, position) => "move {song.name} {position}"
    :schedule(first, more) =>
      "schedule {clock_of(first, more).map(category => category.name).join(" ")}"
    :queue(first, more) => "queue {clock_of(first, more).map(category => category.name).join(" ")}"
    :confirm(song, hours_ago) => "confirm {@hour - hours_ago} {song.name}"
    :air(index) => {
      slot = @one_of(@waiting(), index)
      "confirm {slot.hour} {slot.song.name}"
    }
    :replay(_, _) => "replay -"
    :why(song) => "why {song.name}"
    :end_oldest_hour => "end-hour"
    :end_given_hour(hours_ago) => "end-hour {@hour - hours_ago}"
    :power_cut => none
  }
}

pub fn Model.input_for(self, step: Step) -> Text {
  :replay(lines, has_last_line_ending) = step else return ""
  texts = lines.map(line => {
    (hour, song) = @play_on(line) else return if line is :junk { "junk" } else { "" }
    "{hour} {song.name}"
  })

  texts.join("\n") + if has_last_line_ending { "\n" } else { "" }
}
