import ./model
import ./season { Week }

type Promise = Int where 0 <= it <= 3
type Asks = List<(Promise, Bool)> where it.size <= 8

fn promising(units: Int) -> Work { Work.new(model.two_bands([Week { promise: units }], 80)) }

test "whatever was asked before, the answer is for the figures that were asked about" (asks: Asks)
    with Requests = Latest.new(promising(0)) {
  simulate(
    () => tasks.cancel_when(() => {
      for (units, is_patient) in asks {
        answer = wait_for(promising(units), if is_patient { forever } else { 0s })
        expect answer.season == promising(units).season and (answer.is_planned() or not is_patient)
      }
    }, plan_when_asked)
  )
}

test "asking says whether the figures are new, and whether they interrupt a plan"
    with Requests = Latest.new(promising(0).planned()) {
  expect Requests.ask(promising(0)) == :already_asked
  expect Requests.ask(promising(1)) == :started
  expect Requests.ask(promising(2)) == :restarted
  Requests.answer(promising(2).planned())
  expect Requests.ask(promising(3)) == :started
}
