import ./samples { continent, layered }

test "a model that makes no sense is refused" {
  expect layered([]) fails :no_surface_layer
  expect layered([(1.0, 5)]) fails :no_surface_layer
  expect layered([(0.0, 5), (0.0, 6)]) fails :out_of_order
  expect layered([(0.0, 5), (9.0, 6), (4.0, 7)]) fails :out_of_order
  expect layered([(0.0, 5), (9.0, 3.999)], floor: 4) fails :below_floor
}

test "a layer may be at the floor, or slower than the one above" {
  expect layered([(0.0, 5), (9.0, 4)], floor: 4).layers.size == 2
}

test "a boundary belongs to the layer below it" {
  expect [0.0, 2.9, 3.0, 31.0, 500.0].map(depth => continent().layer_at(depth)) == [0, 0, 1, 2, 3]
}

test "the thickness of each layer above a depth" {
  expect [0, 1, 2, 3].map(layer => continent().thickness_above(layer, 20.0))
    == [3.0, 13.0, 4.0, 0.0]
  expect continent().thickness_above(3, 100.0) == 68.0
}
