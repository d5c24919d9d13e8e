// What the lengths of bones say about the size of the animal. Sizes are in whole centimeters.
import ./anatomy { BoneId, Length }

pub type Percent = Int where 1 <= it <= 60

// A bone's length as a share of body size, with both ends included. A narrower one could leave a
// short bone with no whole size at all.
pub data Share { low: Percent, high: Percent } where high - low >= 3

pub data Measurement { bone: BoneId, length: Length, share: Share }

pub data SizeRange { smallest: Int, largest: Int }

pub type Sizing = unmeasured | agreed(SizeRange) | clash(small: Measurement, large: Measurement)

// The bone is within its share of an animal of this size. This is the rule that `sizes` is checked
// against.
pub spec fn agrees(measurement: Measurement, size: Int) -> Bool {
  measurement.share.low * size <= 100 * measurement.length <= measurement.share.high * size
}

// Returns the body sizes that the bone implies.
pub fn Measurement.sizes(self) -> SizeRange {
  claim every size: Int {
    agrees(self, size) == (result.smallest <= size <= result.largest)
  }

  claim result.smallest <= result.largest

  SizeRange { smallest: (100 * @length).ceil_div(@share.high), largest: 100 * @length / @share.low }
}

pub fn SizeRange.overlaps(self, other: SizeRange) -> Bool {
  @smallest <= other.largest and other.smallest <= @largest
}

// Returns the sizes that agree with every measurement, or else the two that are furthest apart.
pub fn reconcile(measurements: [Measurement]) -> Sizing {
  claim (result is :unmeasured) == measurements.is_empty()
  claim if result is :agreed(range) {
    range.smallest <= range.largest and every size: Int {
      (range.smallest <= size <= range.largest) == every each in measurements { agrees(each, size) }
    }
  }

  claim if result is :clash(small, large) {
    measurements.has(small) and measurements.has(large) and every a: Int, b: Int {
      if agrees(small, a) and agrees(large, b) { a < b }
    }
  }

  small = measurements.min_by(each => each.sizes().largest) else return :unmeasured
  large = measurements.max_by(each => each.sizes().smallest) else panic("it isn't empty")
  range = SizeRange { smallest: large.sizes().smallest, largest: small.sizes().largest }
  if range.smallest <= range.largest { :agreed(range) } else { :clash(small, large) }
}
