// What one movement's signal head shows.

// A clearance looks red from the road, but the movement's rivals still have to wait for it.
pub type Light = green | yellow | clearance | red | flashing_red

// A tick's number, counted from the start.
pub type Tick = Size

pub fn next_tick(tick: Tick) -> Tick {
  Tick.of(tick + 1) else panic("the ticks last for 200 million years")
}

// `since` is the tick at which the light came on.
pub data Signal { light: Light, since: Tick }
