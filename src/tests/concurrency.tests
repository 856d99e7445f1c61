// Commands that run at the same time.
import server/scenarios { check_concurrent }
import ../main { with_station }
import ./writes { Write, reads, start_hour }

test "two commands at once act as if one ran after the other" with scenarios {
  set_time_limit(120s)
  write = each(Write.all)
  other = each("data show", "data add hits f", "data schedule gold", "data confirm 1 a")
  with_station(() => {
    write.prepare()
    check_concurrent(write.arguments, other, reads: reads)
  })
}

test "a queue that overlaps another queue, a play or an edit acts as if they took turns"
    with scenarios {
  other = each("data queue hits gold", "data confirm 1 a", "data retire c", "data end-hour")
  with_station(() => {
    start_hour()
    check_concurrent("data queue hits", other, reads: reads)
  })
}
