// What has lately gone through each pipe, smoothed for the eye. The rules never read this.
import shading { mix }
import ./network { Pipe }
import ./waterworks { Event, ticks_per_second }

// Traces fade over about this many seconds.
const memory: F32 = 3

// `flow` is in parcels a second. `unused` is the heat, in units a second, of those that were on
// their way home. `passed` counts parcels, but climbs smoothly, so that it can turn a wheel.
pub data Trace { degrees: F32 = 0, flow: F32 = 0, unused: F32 = 0, passed: F32 = 0 }

// `returning` is the temperature of the water that has lately come home.
pub type Traces { pipes: Map<Pipe, Trace> = Map(), pub readonly returning: F32 = 0 }

pub fn Traces.new() -> Traces { Traces {} }

pub fn Traces.of(self, pipe: Pipe) -> Trace { @pipes.get(pipe) else Trace {} }

// Takes in one tick's events.
pub fn Traces.follow(edit self, events: [Event]) {
  for event in events {
    match event {
      :entered(pipe, water, is_returning) => {
        edit trace = @pipes.get_or_insert(pipe, Trace {})
        trace.degrees = mix(trace.degrees, F32(water), 1 / (1 + trace.flow * memory))
        trace.flow += 1 / memory
        if is_returning { trace.unused += F32(water) / memory }
      }
      :came_home(water) => @returning = mix(@returning, F32(water), 0.06)
      :warmed(_, _) => {}
    }
  }

  kept = 1 - 1 / (memory * ticks_per_second)
  for _, edit trace in @pipes {
    trace.passed = shading.modulo(trace.passed + trace.flow / ticks_per_second, 1000)
    trace.flow *= kept
    trace.unused *= kept
  }
}

// Forgets the pipes that have been taken up.
pub fn Traces.keep(edit self, pipes: Set<Pipe>) {
  @pipes.retain((pipe, _) => pipes.has(pipe))
  if pipes.is_empty() { @returning = 0 }
}
