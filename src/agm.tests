import ./exact { holds, value_of, whole }
import ./float { Float }
import ./series

// `converge` stops when the tails are smaller than its rounding errors, which would hide a tail
// that was bounded wrongly. So this stops early, at a width where rounding is negligible.
test "the tails cover every step that wasn't taken" (n: i8) {
  m = Float.from_int(Int(n) | 1).shift(-8)
  k = series.elliptic_k(value_of(m))
  true_mean = series.pi().div(k.mul(whole(2)))
  true_sum = whole(1).sub(value_of(m).div(whole(2))).sub(series.elliptic_e(value_of(m)).div(k))

  width = 500
  var a = Ball.from_int(1), sum = Ball.from_int(0)
  var b = a.sub(Ball.exact(m), width).sqrt(width)
  for step in 1..=4 {
    c = a.sub(b, width).shift(-1)
    (a, b) = (a.add(b, width).shift(-1), a.mul(b, width).sqrt(width))
    term = c.square(width).shift(step - 1)
    sum = sum.add(term, width)
    limits = with_tails(a, sum, c, term)
    expect holds(limits.mean, true_mean) and holds(limits.sum, true_sum)

    // An integral of the third kind relies on this.
    expect limits.mean.contains(a.center) and limits.mean.contains(b.center)
  }
}
