// Everything that moves in the street. It's all on the CPU, and draw/picture.stet draws it.
import shading { Camera2d }
import ./street

pub type World { pub readonly view: Camera2d, ticks: Int = 0 }

// `aspect` is the window's width over its height.
pub fn World.new(aspect: F32) -> World { World { view: street.view_for(aspect) } }

pub fn World.resize(edit self, aspect: F32) { @view = street.view_for(aspect) }

pub fn World.time(self) -> F32 { F32(@ticks) * street.tick_seconds }

pub fn World.tick(edit self) { @ticks += 1 }
