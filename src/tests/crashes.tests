// Kills, power cuts and failing disks.
import server/scenarios {
  check_all_or_nothing, power_loss, run_command, set_disk_fault, write_file,
}
import ../main { with_empty_disk, with_station }
import ./helpers { printed, rotation }
import ./writes { Write, reads, start_hour }

test "after a power cut mid-hour, the unaired songs are first in line" with scenarios {
  with_station(() => {
    expect rotation("schedule hits gold hits hits") == printed("1 a\n1 x\n1 b\n1 c\n")
    expect rotation("confirm 1 b") == printed("confirmed\n")
    power_loss()

    // The deck played x too, but the power failed before it could say so.
    write_file("deck", "1 b\n1 x\n")
    expect rotation("replay deck") == printed("1 confirmed, 1 already confirmed, 0 refused\n")
    power_loss()
    expect rotation("schedule hits hits gold hits") == printed("2 a\n2 c\n2 y\n2 b\n")
  })
}

test "whatever fails, a command is done completely or not at all" with scenarios {
  set_time_limit(120s)
  write = each(Write.all)
  with_station(() => {
    write.prepare()
    check_all_or_nothing(write.arguments, reads: reads)
  })
}

test "whatever fails during the first command, which makes the count, the station works"
    with scenarios {
  with_empty_disk(() => {
    expect rotation("init").exit_code == 0
    check_all_or_nothing("data add hits a b", reads: reads)
  })
}

test "whatever fails during init, running it again makes the station" with scenarios {
  with_empty_disk(() => check_all_or_nothing("data init", reads: reads))
}

test "an hour that's shown after its schedule was killed survives a power cut" with scenarios {
  with_station(() => {
    // It's killed between writing its record and syncing it.
    simulate(replay: "crash(Disk.sync, 2)", () => { _ = rotation("schedule hits gold") })
    shown = printed("hour 1\n  1. a (scheduled)\n  2. x (scheduled)\n")
    expect rotation("hour") == shown

    power_loss()
    expect rotation("hour") == shown
    expect rotation("confirm 1 a") == printed("confirmed\n")
  })
}

test "whatever failed before it, a power cut doesn't take back what a command shows"
    with scenarios {
  set_time_limit(120s)
  write = each(Write.all)
  look = each("show", "hour", "why a")
  with_station(() => {
    write.prepare()
    simulate(() => { _ = run_command(write.arguments) })
    shown = rotation(look)
    expect shown.exit_code == 0

    power_loss()
    after = rotation(look)
    expect after.exit_code == 0 and after.stdout == shown.stdout
  })
}

test "a full disk doesn't confirm a play" with scenarios {
  with_station(() => {
    start_hour()
    before = rotation("show")
    set_disk_fault(:full)
    failed = rotation("confirm 1 a")
    expect failed.exit_code == 2 and failed.stdout == ""

    set_disk_fault(:ok)
    expect rotation("show") == before
    expect rotation("confirm 1 a") == printed("confirmed\n")
  })
}

test "a failing disk stops show only if there's a change that it can't make safe" with scenarios {
  with_station(() => {
    before = rotation("show")
    set_disk_fault(:error, optional: true)
    expect rotation("show") == before

    set_disk_fault(:ok)
    simulate(replay: "crash(Disk.sync, 2)", () => { _ = rotation("retire a") })
    set_disk_fault(:error)
    failed = rotation("show")
    expect failed.exit_code == 2 and failed.stdout == ""

    set_disk_fault(:ok)
    expect rotation("show hits").stdout == "hits\n  1. b\n  2. c\n"
  })
}
