// A command's work is all there or not there at all, whatever fails and whatever runs beside it.
import server/scenarios { check_all_or_nothing, check_concurrent }
import ../main { with_no_campaign }
import ./road { almost_indexed, full_root, indexed, with_road }

// The commands whose answers show what has been saved.
const whole_state: List<Text> = ["db boxes", "db cascades", "db check"]
const roadside_tags: List<Text> = ["db list areas --area A", "db check"]

test "whatever fails, a new campaign is whole or absent" with scenarios {
  with_no_campaign(() => check_all_or_nothing("db init", reads: ["db check"]))
}

test "whatever fails, a cascade is all there or not there at all" with scenarios {
  with_road(full_root, () => check_all_or_nothing("db load more", reads: whole_state))
}

test "whatever fails, a survey is all there or not there at all" with scenarios {
  with_road(full_root, () => check_all_or_nothing("db survey road", reads: whole_state))
}

test "whatever fails, the index stays in step with the register" with scenarios {
  set_time_limit(120s)
  length = each(almost_indexed, indexed)
  with_road(length, () => check_all_or_nothing("db load more", reads: ["db check"]))
}

test "whatever fails, a seedling has just its old tag or just its new one" with scenarios {
  set_time_limit(120s)
  with_road(indexed, () => check_all_or_nothing("db retag 5 500", reads: roadside_tags))
}

table Concurrent | arguments: Str {
  load           | "db load more"
  plant_same_tag | "db plant 37 9 38 2026-07-17"
  mark           | "db mark 37 died"
  read           | "db check"
}

test "two commands at once act as if one ran after the other" with scenarios {
  set_time_limit(120s)
  (first, second) = (each(Concurrent.all), each(Concurrent.all))
  with_road(
    full_root,
    () => check_concurrent(first.arguments, second.arguments, reads: whole_state),
  )
}

test "a report or a list sees all of a load or none of it" with scenarios {
  set_time_limit(120s)
  command = each("db report areas", "db list areas --area '(elsewhere)'")
  with_road(almost_indexed, () => check_concurrent("db load more", command, reads: ["db check"]))
}

test "a retag and another command at once act as if they took turns" with scenarios {
  set_time_limit(120s)
  other = each(
    "db retag 5 501",
    "db retag 6 500",
    "db retag 6 5",
    "db plant 500 9 38 2026-07-17",
    "db load road",
    "db mark 5 died",
    "db list areas --area A",
  )
  with_road(indexed, () => check_concurrent("db retag 5 500", other, reads: roadside_tags))
}
