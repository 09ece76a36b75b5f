// Generated days of work, each compared with a plain model.
import server/scenarios
import /src/main { with_machine }
import ./helpers/model { Act, Model, random_acts, with_requests }

fn follow_model(acts: [Act]) {
  with_machine(() => {
    var model = Model.start()
    for act in acts + [:plug_in(:red), :plug_in(:blue)] { model.play(act) }
  })
}

test "any rearranging ends as a simple model says" (acts: List<Act>) with scenarios {
  set_time_limit(120s)
  follow_model(acts)
}

// Generated lists are mostly too short to reach a tangle.
test "a long day of rearranging goes as the model says" with scenarios {
  set_time_limit(120s)
  run_as_written()  // The test of generated acts is run with damaged inputs.
  follow_model(random_acts(seed: each(0..100), count: 40))
}

test "a long day of rearranging and requests goes as the model says" with scenarios {
  set_time_limit(120s)
  run_as_written()
  seed = each(100..200)
  follow_model(with_requests(seed + 100, random_acts(seed, count: 30)))
}
