// What one movement's signal head shows.

// A clearance looks red from the road, but the movement's rivals still have to wait for it.
pub type Light = green | yellow | clearance | red | flashing_red

// `since` is the tick at which the light came on.
pub data Signal { light: Light, since: Int }
