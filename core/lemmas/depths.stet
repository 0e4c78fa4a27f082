// Why a request between two kinds is as deep as the outermost of them.

part of proved

// A request between two kinds is at the first depth where either of them touches the boundary.
spec fn is_as_deep_as_named(request: Request<Int, Text>, boundary: Boundary<Int>) -> Bool {
  :between(first, second) = request.place else return true
  Boundary { left, right, shared, pair: _ } = boundary
  shared <= request.depth < min(left.size, right.size)
    and (left[request.depth] == first or right[request.depth] == second)
    and every level in shared..request.depth { left[level] != first and right[level] != second }
}

proof fn requests_are_as_deep_as_named(boundary: Boundary<Int>, rules: [Rule<Int, Text>]) {
  claim every request in requests_at(boundary, rules) {
    is_as_deep_as_named(request, boundary)
  } by {
    asks_are_exact(boundary.gap(), rules, Ask { rule: request.rule, depth: request.depth })
  }
}
