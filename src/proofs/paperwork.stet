// Why each order gets one slip.
part of paperwork

proof fn runs_are_whole_orders(lines: [Line]) {
  require every j in 0..lines.size {
    every i in 0..j { lines[i].item.order <= lines[j].item.order }
  }

  decreases lines.size

  claim are_whole_orders(lines.chunks_by(line => line.item.order), lines)

  runs = lines.chunks_by(line => line.item.order)
  if lines.size > 0 {
    (end, order) = (runs[0].size, lines[0].item.order)
    rest = lines[end..]
    prove identical(runs, [lines[..end]] + rest.chunks_by(line => line.item.order))
    prove every line in lines[..end] { line.item.order == order }
    prove every line in rest { line.item.order > order }
    runs_are_whole_orders(rest)
    prove identical(lines, lines[..end] + rest)
    prove identical(lines.filter(line => line.item.order == order), lines[..end])
    prove every later: Size {
      later == order
        or identical(
          lines.filter(line => line.item.order == later),
          rest.filter(line => line.item.order == later),
        )
    }
  }
}
