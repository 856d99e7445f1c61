// Runs the same steps on the real command and on the plain model, and compares their answers.
import server/scenarios { power_loss, run_command }
import ../main { with_checkpoints, with_station }
import ./helpers { first_record, printed, rotation }
import ./model { Few, Line, Model, SongName, Step }

// Returns how many checkpoints were made with songs still to air.
fn compare_with_model(steps: [Step]) -> Int {
  var model = Model {}, checkpoints = 0
  for step in steps {
    first = first_record()
    take_step(edit model, step)
    expect rotation("show") == printed(model.listing())
    expect rotation("hour") == printed(model.hour_listing())
    if first_record() != first and not model.waiting().is_empty() { checkpoints += 1 }
  }

  for song in SongName.all { take_step(edit model, :why(song)) }

  checkpoints
}

fn take_step(edit model: Model, step: Step) {
  command = model.command_for(step) else {
    power_loss()
    return
  }

  result = run_command("data {command}", input: model.input_for(step))
  reply = model.perform(step) else {
    expect result.exit_code == 1 and result.stdout == ""
    return
  }

  expect result.stdout == reply.stdout
  expect result.exit_code == Int(not reply.refused_lines.is_empty())
  expect result.stderr.lines().size == reply.refused_lines.size
  for index, line in result.stderr.lines() {
    expect line.starts_with("rotation: line {reply.refused_lines[index]}: ")
  }
}

test "any run of commands and power cuts matches a plain model" (steps: List<Step>) with scenarios {
  set_time_limit(120s)
  with_station(() => { _ = compare_with_model(steps) })
}

test "any long run with frequent checkpoints matches the model" (steps: [Step; 60]) with scenarios {
  set_time_limit(120s)
  with_checkpoints(() => { _ = compare_with_model(steps) })
}

test "checkpoints in the middle of hours match the model" with scenarios {
  hour: List<Step> = [
    :schedule(:hits, [:gold, :hits, :hits]),
    :confirm(:b, hours_ago: 0),
    :confirm(:x, hours_ago: 0),
    :power_cut,
  ]

  with_checkpoints(() => {
    expect compare_with_model(List.filled(8, hour).flat_map(steps => steps)) >= 3
  })
}

test "checkpoints with several hours open match the model" with scenarios {
  hour: List<Step> = [
    :queue(:hits, [:gold]),
    :queue(:hits, [none]),
    :queue(:gold, [:hits]),
    :power_cut,
    :retire(:y),
    :add(:y, :gold),
    :air(2),
    :why(:a),
    :end_oldest_hour,
  ]

  with_checkpoints(() => {
    expect compare_with_model(List.filled(8, hour).flat_map(steps => steps)) >= 3
  })
}

// Random runs seldom add a song while others are returned.
test "--soon after a move among returned songs matches the model" with scenarios {
  steps: List<Step> = [
    :add(:d, :hits),
    :queue(:hits, [:hits]),
    :queue(:hits, [none]),
    :end_oldest_hour,
    each(Step.end_oldest_hour, Step.power_cut, Step.air(0)),
    :move(each(SongName.a, SongName.c, SongName.d), position: each(1..=4)),
    :add_soon(:ab, none, :hits),
    :retire(:a),
    :add_soon(:a, none, :hits),
  ]

  with_checkpoints(() => { _ = compare_with_model(steps) })
}

test "--soon after any run of moves matches the model" (moves: [(SongName, Few); 4])
    with scenarios {
  returned: List<Step> = [
    :add(:d, :hits),
    :schedule(:hits, [:hits, :hits, :gold]),
    :end_oldest_hour,
  ]
  steps = returned + moves.map(((song, position)) => Step.move(song, position))
  with_checkpoints(() => {
    _ = compare_with_model(steps + [:add_soon(:ab, none, :hits)])
  })
}

// Random runs seldom report a play just after its hour has ended.
test "a late play matches the model, however its hour ended and whatever came next" with scenarios {
  ending: List<Step> =
    each([:end_oldest_hour], [:end_given_hour(0)], [:air(2)], [:schedule(:gold, [none; 3])])
  next: List<Step> = each(
    [:power_cut],
    [:move(:b, 3)],
    [:move(:c, 1)],
    [:retire(:b), :add(:b, :hits)],
    [:queue(:hits, [:hits])],
    [:queue(:hits, [:hits]), :end_given_hour(0)],
  )

  (b, x) = (Line.play(:b, each(1..=2)), Line.play(:x, 0))
  reports: List<Step> = [
    :replay([:blank, :blank, b], has_last_line_ending: false),
    :replay([x, b, b], has_last_line_ending: false),
    :confirm(:a, 1),
    :confirm(:b, 0),
  ]

  hours: List<Step> = [:queue(:hits, [:hits]), :queue(:gold, [none])]
  with_checkpoints(() => { _ = compare_with_model(hours + ending + next + reports) })
}
