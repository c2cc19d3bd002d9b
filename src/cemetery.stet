// What the program knows about a cemetery: its local rules, and the graves and burials on record.
// Every depth is in whole centimetres, measured down from the surface.
import time { Date }
import ./periods { Tenure, Years }

pub type Depth = Int where it >= 1
pub type Cover = Int where it >= 0

pub type Kind = coffin | ashes

// The depth that one burial takes up, and the soil that has to lie above it.
pub data Space { height: Depth, cover: Cover }

pub data Rules { coffin: Space, ashes: Space, rest_years: Years, ashes_during_rest: Bool }

pub fn Rules.space(self, kind: Kind) -> Space {
  match kind {
    :coffin => @coffin
    :ashes => @ashes
  }
}

// A row of the graves file.
pub data Listing { line: Size, dug_depth: Depth, tenure: Tenure }

// A row of the burials file. `depth` is to the base of the coffin or urn.
pub data Burial { line: Size, kind: Kind, date: Date, depth: Depth }

// The depth of the top of the coffin or urn, which is negative if the record puts it above ground.
pub fn Burial.top(self, rules: Rules) -> Int {
  claim result == @depth - if @kind is :coffin { rules.coffin.height } else { rules.ashes.height }

  @depth - rules.space(@kind).height
}
