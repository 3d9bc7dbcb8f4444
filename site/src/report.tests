import ./rules/yards { coarsely_sampled_yard }

test "the spreadsheet names its columns, and notes a touch between samples" {
  rows = csv.rows(schedule(coarsely_sampled_yard()), ',')
  expect rows.map(cells => cells.join(",")) == [
    "Item,Kind,Height (m),Verdict,Exposed samples,Samples,Margin (m),Sampling distance (m),"
      + "Sphere radius (m),Note",
    "T5,Transformer,13.1,Protected,0,4,-0.2,5.0,25.0,Touched between samples",
  ]
}
