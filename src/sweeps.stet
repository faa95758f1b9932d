// Steps through a range of rates or stiffnesses, and finds the peaks among the heights along a
// sweep.

// Whether one of the values is this one, or at most a step below it.
pub spec fn covers(values: [F64], value: F64, step: F64) -> Bool {
  any each in values { each == value or 0.0 < each < value < each * (1.0 + step) }
}

pub proof fn more_values_cover_more(fewer: [F64], more: [F64], step: F64) {
  require every each: F64 {
    if fewer.has(each) { more.has(each) }
  }

  claim every value: F64 {
    if covers(fewer, value, step) { covers(more, value, step) }
  }

  prove every each in fewer {
    if each == each { more.has(each) }
  }
}

// It begins and ends with these two, and each value is at most this fraction above the one before.
pub fn between(low: F64, high: F64, spacing: F64) -> List<F64> {
  require 0.1 <= low <= high <= 10.0 and 0.0001 <= spacing <= 1.0
  claim result.has(low) and result.has(high)
  claim every value in result { low <= value <= high }
  claim every value: F64 {
    if low <= value <= high { covers(result, value, spacing) }
  }

  var values = List<F64>(), next = low
  while next < high {
    invariant next >= low and (next == low or values.has(low))
    invariant every value: F64 {
      if low <= value < next { covers(values, value, spacing) }
    }

    values.push(next)
    next *= 1.0 + spacing
  }

  values.push(high)
  values
}

// Whether a height is at least as high as those on either side, as all of a level stretch is.
pub fn is_peak(heights: [F64], index: Size) -> Bool {
  (index == 0 or heights[index - 1] <= heights[index])
    and (index + 1 == heights.size or heights[index + 1] <= heights[index])
}

// Where the peaks are. Of a level stretch it has only the start, since a damper over a support
// gives a long one, and each peak costs a climb.
pub fn peaks(heights: [F64]) -> List<Size> {
  proved require every height in heights { height >= 0.0 }
  claim every peak in result { peak < heights.size }
  claim every height in heights {
    any peak in result { height <= heights[peak] }
  }

  var found = List<Size>()
  for index, height in heights {
    invariant every passed in heights[..index] {
      (any peak in found { passed <= heights[peak] })
        or (index < heights.size
          and passed < heights[index]
          and heights[index - 1] < heights[index])
    }

    is_repeat = index > 0 and heights[index - 1] == height
    if is_peak(heights, index) and not is_repeat { found.push(index) }
  }

  found
}
