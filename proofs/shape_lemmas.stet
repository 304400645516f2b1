part of shape

internal proof fn total_splits(axes: [Axis], at: Int) {
  require 0 <= at <= axes.size
  claim total(axes) == total(axes[..at]) * total(axes[at..])
  claim if total(axes) > 0 {
    1 <= total(axes[..at]) <= total(axes) and 1 <= total(axes[at..]) <= total(axes)
  }

  if at < axes.size { total_splits(axes[..axes.size - 1], at) }
}
