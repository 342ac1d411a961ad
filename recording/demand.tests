fn demand(size: Size, weight: F64) -> Demand { Demand { size, weight } }

test "a message weighs as many steps as it's held for" {
  recording = Recording([:arrive(60), :arrive(33), :leave(0), :arrive(60), :arrive(0)])
  expect list_demands(recording) == [demand(0, 1.0), demand(33, 4.0), demand(60, 4.0)]
}

test "sizes that are nearly the same are counted as the largest of them" {
  recording = Recording([:arrive(1280), :arrive(1290), :arrive(1291)])
  expect list_demands(recording) == [demand(1290, 5.0), demand(1291, 1.0)]
}

test "demands that round to the same size are joined" {
  demands = [demand(0, 1.0), demand(20, 2.0), demand(33, 4.0), demand(1 << 56, 8.0)]
  expect round_demands(demands[..3], step: 8, min_size: 17) == [demand(24, 3.0), demand(40, 4.0)]
  expect round_demands(demands, step: 3, min_size: 1) is none
}

test "thinning gives up the size that saves least, and never the largest" {
  var demands: List<Demand> = [demand(10, 9.0), demand(20, 1.0), demand(40, 50.0), demand(50, 1.0)]
  thin_demands(edit demands, 3)
  expect demands == [demand(10, 9.0), demand(40, 51.0), demand(50, 1.0)]
  thin_demands(edit demands, 1)
  expect demands == [demand(50, 61.0)]
}
