// Takes random steps on both the server and a plain model of a club, and compares them after each.
// It covers the SQL, which no proof sees. The model, the steps, the reading of replies and the
// comparison each have a file in plain_club/.
import keys
import server/scenarios
import ./plain_club/checks
import ./plain_club/steps
import ./scenes { with_club }

with scenarios, Keys, keys.KeyChecks = scenes.server_keys()

fn take_general_steps(seed: Int, past_cups: [Text]) {
  with_club(people => {
    var run = steps.start(seed, people, past_cups)
    for _ in 0..50 {
      run.take_general_step()
      checks.compare(run.club)
    }
  })
}

test "the server agrees with a plain model of the club" {
  set_time_limit(5m)
  take_general_steps(each(0..12), ["Old Cup"])
}

test "the server agrees with the model when past wins name the club's own cups" {
  set_time_limit(5m)
  take_general_steps(each(12..20), ["Old-Time Cup", "Jo's Cup 1", " JO'S CUP 2", "jo's cup 3 "])
}

test "the server agrees with the model when cups are for one show, or for the best exhibit" {
  set_time_limit(5m)
  seed = each(20..30)
  with_club(people => {
    var run = steps.start(seed, people, ["Old Cup"])
    for _ in 0..3 { run.make_show_cup() }
    for count in 0..80 {
      if count % 2 == 0 { run.take_step_for_show_cups() } else { run.take_general_step() }
      checks.compare(run.club)
    }
  })
}
