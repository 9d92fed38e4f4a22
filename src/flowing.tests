expect (-1).minus(Int.min_value()) == Int.max_value()
expect 0.minus(Int.min_value()) is none
expect F64.max_value().minus(-F64.max_value()) is none
expect 1.0.minus(F64.infinity()) == -F64.infinity()
