// Names a final cell's bins.

part of cells

fn name_cell(crosstab: Crosstab, cell: Tallies) -> List<List<Text>> {
  proved require is_block(crosstab, cell)
  claim is_named_rightly(crosstab, cell, result)

  var bins = List<List<Text>>()
  for axis in 0..crosstab.axes.size {
    invariant bins.size == axis
      and every done, names in bins { names_axis(crosstab, cell, done, names) }

    bins.push(axis_labels(crosstab, cell, axis))
  }

  proof axes_name_block(crosstab, cell, bins)
  bins
}

fn axis_labels(crosstab: Crosstab, cell: Tallies, axis: Size) -> List<Text> {
  proved require is_block(crosstab, cell), axis < crosstab.axes.size
  claim names_axis(crosstab, cell, axis, result)

  numbers = cell.map(at => crosstab.bin(at, axis))
  names = crosstab.axes[axis].merged_labels(numbers)
  proof spans_agree(crosstab, cell, axis, numbers, names)
  names
}
