// What the pointer or the keyboard is on in the rack, which the map and its caption both follow.
import ../rules/stripe { Bay }

pub type Target = nothing | disk(Bay) | stripe(Int)

pub var target = Target.nothing

pub fn point_at(chosen: Target) { @target = chosen }
