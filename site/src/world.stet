// Everything in the studio. It's all kept on the CPU, so it outlasts a lost GPU.
import shading { Camera2d }
import ./bench { Bench, Hands }
import ./glass/gather { gather }
import ./stage

// `aspect` is the window's width over its height.
pub type World { pub readonly bench: Bench, aspect: F32 = 1.6, time: F64 = 0.0 }

pub fn World.new() -> World { World { bench: Bench(gather()) } }

pub fn World.resize(edit self, aspect: F32) { @aspect = aspect }

pub fn World.camera(self) -> Camera2d { stage.camera(@aspect, @bench.reheating()) }

// The time for flickers and ripples. It starts over each hour, before an F32 would get too coarse.
pub fn World.clock(self) -> F32 { F32(@time.floor_mod(3600.0)) }

pub fn World.step(edit self, hands: Hands, seconds: F32) {
  @time += seconds
  @bench.step(hands, seconds)
}
