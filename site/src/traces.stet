// What has lately gone through each pipe, smoothed for the eye. The rules never read this.
import shading { mix }
import ./floors { Degrees }
import ./network { Pipe }
import ./waterworks { Event, ticks_per_second }

// Traces fade over about this many seconds.
const memory: F32 = 3

// `flow` is in parcels a second. `unused` is the heat, in units a second, of those that were on
// their way home. `passed` counts parcels, but climbs smoothly, so that it can turn a wheel.
pub data Trace { degrees: F32 = 0, flow: F32 = 0, unused: F32 = 0, passed: F32 = 0 }

// A parcel counts for less the more have lately gone before it, so the first is taken as it is.
fn Trace.add(edit self, water: Degrees) {
  @degrees = mix(@degrees, F32(water), 1 / (1 + @flow * memory))
  @flow += 1 / memory
}

fn Trace.fade(edit self) {
  kept = 1 - 1 / (memory * ticks_per_second)
  @passed = shading.modulo(@passed + @flow / ticks_per_second, 1000)
  @flow *= kept
  @unused *= kept
}

// `home` is for the water that comes back to the furnace, by any pipe.
pub type Traces { pipes: Map<Pipe, Trace> = Map(), home: Trace = Trace {} }

pub fn Traces.new() -> Traces { Traces {} }

pub fn Traces.of(self, pipe: Pipe) -> Trace { @pipes.get(pipe) else Trace {} }

// The temperature of the water that has lately come home. It's none until some has.
pub fn Traces.returning(self) -> F32? {
  if @home.flow > 0 { @home.degrees } else { none }
}

// Takes in one tick's events.
pub fn Traces.follow(edit self, events: [Event]) {
  for event in events {
    match event {
      :entered(pipe, water, is_returning) => {
        edit trace = @pipes.get_or_insert(pipe, Trace {})
        trace.add(water)
        if is_returning { trace.unused += F32(water) / memory }
      }
      :came_home(water) => @home.add(water)
    }
  }

  for _, edit trace in @pipes { trace.fade() }
  @home.fade()
}

// Forgets the pipes that have been taken up.
pub fn Traces.keep(edit self, pipes: Set<Pipe>) {
  @pipes.retain((pipe, _) => pipes.has(pipe))
  if pipes.is_empty() { @home = Trace {} }
}
