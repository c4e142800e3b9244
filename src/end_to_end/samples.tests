// The catalogs and touching lists that the tests of the whole command share.

pub data Sample { units: Text, touching: Text }

// Five units in a row, with no tract columns.
pub const chain = Sample {
  units: """
    name,population
    Tract 12,1000
    Tract 12.01,200
    Tract 13,1150
    Block 1001,50
    Block 1002,1201
    """,
  touching: """
    unit,neighbor
    Tract 12,Tract 12.01
    Tract 12.01,Tract 13
    Tract 13,Block 1001
    Block 1001,Block 1002
    """,
}

// Four tracts, each of which touches two others.
pub const square = Sample {
  units: """
    name,population
    Tract 1,100
    Tract 2,110
    Tract 3,120
    Tract 4,130
    """,
  touching: """
    unit,neighbor
    Tract 1,Tract 2
    Tract 1,Tract 3
    Tract 2,Tract 4
    Tract 3,Tract 4
    """,
}

// Tract 11, and then the blocks of Tracts 12 and 12.01, in a row.
pub const block_chain = Sample {
  units: """
    name,population,tract_name,block_number
    Tract 11,500,,
    Tract 12 Block 1000,110,Tract 12,1000
    Tract 12 Block 1001,70,Tract 12,1001
    Tract 12 Block 1002,0,Tract 12,1002
    Tract 12 Block 1003,235,Tract 12,1003
    Tract 12 Block 1004,90,Tract 12,1004
    Tract 12.01 Block 1000,160,Tract 12.01,1000
    Tract 12.01 Block 1001,36,Tract 12.01,1001
    """,
  touching: """
    unit,neighbor
    Tract 11,Tract 12 Block 1000
    Tract 12 Block 1000,Tract 12 Block 1001
    Tract 12 Block 1001,Tract 12 Block 1002
    Tract 12 Block 1002,Tract 12 Block 1003
    Tract 12 Block 1003,Tract 12 Block 1004
    Tract 12 Block 1004,Tract 12.01 Block 1000
    Tract 12.01 Block 1000,Tract 12.01 Block 1001
    """,
}

// The blocks of Tracts 12 and 12.01, and Tract 13, most of which touch. There's no block 1002.
pub const block_mesh = Sample {
  units: """
    name,population,tract_name,block_number
    Tract 12 Block 999,10,Tract 12,999
    Tract 12 Block 1000,20,Tract 12,1000
    Tract 12 Block 1001,30,Tract 12,1001
    Tract 12 Block 1003,40,Tract 12,1003
    Tract 12 Block 1004,50,Tract 12,1004
    Tract 12.01 Block 1000,60,Tract 12.01,1000
    Tract 12.01 Block 1001,70,Tract 12.01,1001
    Tract 13,120,,
    """,
  touching: """
    unit,neighbor
    Tract 12 Block 999,Tract 12 Block 1000
    Tract 12 Block 999,Tract 12 Block 1001
    Tract 12 Block 1000,Tract 12 Block 1001
    Tract 12 Block 1000,Tract 12 Block 1003
    Tract 12 Block 1001,Tract 12 Block 1003
    Tract 12 Block 1001,Tract 12 Block 1004
    Tract 12 Block 1003,Tract 12 Block 1004
    Tract 12 Block 1003,Tract 12.01 Block 1000
    Tract 12 Block 1004,Tract 12.01 Block 1000
    Tract 12 Block 1004,Tract 12.01 Block 1001
    Tract 12.01 Block 1000,Tract 12.01 Block 1001
    Tract 12.01 Block 1000,Tract 13
    Tract 12.01 Block 1001,Tract 13
    Tract 12 Block 999,Tract 13
    Tract 12 Block 1000,Tract 13
    Tract 12 Block 1001,Tract 13
    Tract 12 Block 1003,Tract 13
    Tract 12 Block 1004,Tract 13
    Tract 12 Block 1001,Tract 12.01 Block 1000
    """,
}

// Gives each block a name such as "Block 999, Census Tract 12, Adams County".
pub fn Sample.with_long_names(self) -> Sample {
  Sample { units: lengthen_names(@units), touching: lengthen_names(@touching) }
}

fn lengthen_names(file: Str) -> Text {
  rows = file.lines().map(row => {
    row.split(',')
      .map(cell => {
        (tract, some(number)) = cell.cut_text(" Block ") else return cell
        "\"Block {number}, Census {tract}, Adams County\""
      })
      .join(",")
  })

  rows.join("\n")
}
