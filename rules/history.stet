// The terms of the rules about interrupted runs. `step`, `raise` and `write` are proved to follow a
// Controller, so those rules start from there.
import ../controller { Controller }
import ../stackcpu { Config }

// One call that a caller makes. `run_for` is some number of steps.
pub spec type Event = step | raise(Int) | write(Int, u32)

spec fn after_event(controller: Controller, event: Event) -> Controller {
  match event {
    :step => controller.next()
    :raise(line) => controller.raised(line)
    :write(address, value) => controller.written(address, value)
  }
}

// A design that's given some words, and all that its caller then does.
pub spec data History { words: List<u32>, config: Config, events: List<Event> }

// The controller after the first n events.
pub spec fn History.at(self, n: Int) -> Controller {
  if n <= 0 { return Controller.start(@words, @config) }
  event = @events.get(n - 1) else return @at(n - 1)
  after_event(@at(n - 1), event)
}
