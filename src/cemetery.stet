// What the program knows about a cemetery: its local rules, and the graves and burials on record.
// Every depth is in whole centimetres, measured down from the surface.
import time { Date }
import ./periods { Tenure, Years }

pub type Depth = Int where it >= 1
pub type Cover = Int where it >= 0
pub type UrnLimit = Int where it >= 1

pub type Kind = coffin | ashes

// The depth that one burial takes up, and the soil that has to lie above it.
pub data Space { height: Depth, cover: Cover }

// `opened_on` is the day that the cemetery opened, if the rules give it.
pub data Rules {
  coffin: Space,
  ashes: Space,
  rest_years: Years,
  ashes_during_rest: Bool,
  urns_per_level: UrnLimit = 1,
  lift_urns: Bool = false,
  opened_on: Date? = none,
}

pub fn Rules.space(self, kind: Kind) -> Space {
  match kind {
    :coffin => @coffin
    :ashes => @ashes
  }
}

// A row of the graves file. `burial_count` is none if the file has no such column.
pub data Listing { line: Size, dug_depth: Depth, tenure: Tenure, burial_count: Int? = none }

// A row of the burials file. `depth` is to the base of the coffin or urn.
pub data Burial { line: Size, kind: Kind, date: Date, depth: Depth }

// The depth of the top of the coffin or urn, which is negative if the record puts it above ground.
pub fn Burial.top(self, rules: Rules) -> Int {
  claim result == @depth - if @kind is :coffin { rules.coffin.height } else { rules.ashes.height }

  @depth - rules.space(@kind).height
}

pub type RecordFile = graves | burials

// A cell that's blank, or that doesn't hold what its column should.
pub data BadCell { file: RecordFile, line: Size, column: Text, text: Text, expected: Text }

// A grave that only the burials file has, and the first line on which it's named.
pub data Unlisted { name: Text, line: Size }

// All that the files say about one grave. A row with a bad cell appears only in `bad_cells`.
// If the grave is listed, `lookalikes` has the unlisted graves whose names are like its own.
pub data Grave {
  name: Text,
  listings: List<Listing> = [],
  burials: List<Burial> = [],
  bad_cells: List<BadCell> = [],
  lookalikes: List<Unlisted> = [],
}

pub type Content = listing(Listing) | burial(Burial) | unreadable(List<BadCell>)

// A row of either file, and the name of the grave that it's about.
pub data Record { name: Text, content: Content }

pub spec fn Record.is_from_graves_file(self) -> Bool {
  match @content {
    :listing(_) => true
    :burial(_) => false
    :unreadable(cells) => any cell in cells { cell.file is :graves }
  }
}
