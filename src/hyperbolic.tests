import math { pi }

// tanh(1 + j) is (sinh 2 + j sin 2) / (cosh 2 + cos 2).
const argument = Complex { real: 1.0, imaginary: 1.0 }
const answer = Complex { real: 1.0839233273386946, imaginary: 0.2717525853195118 }

test "the C library's values come back in order" {
  values = tanh_each([argument, Complex { real: 0.0 }, Complex { real: 0.0, imaginary: pi / 4.0 }])
  expect (values[0] - answer).magnitude() < 1e-15
  expect values[1] == Complex { real: 0.0 }
  expect (values[2] - Complex { real: 0.0, imaginary: 1.0 }).magnitude() < 1e-15
  expect tanh_each([]).is_empty()
}

test "true values pass the check, at the poles and on very long or lossy cable" {
  nepers = each(0.0, 1e-300, 1e-9, 0.1, 30.0, 1e6)
  arguments = List.filled_by(400, quarter => {
    Complex { real: nepers, imaginary: F64(quarter * quarter * quarter) * pi / 2.0 }
  })

  expect tanh_each(arguments).size == 400
}

test "any true value passes the check" (millinepers: u16, milliradians: u32) {
  _ = tanh_each([Complex { real: F64(millinepers) / 1e3, imaginary: F64(milliradians) / 1e3 }])
}

test "a bad value is rejected with its reason, wherever it is in the list" {
  (value, flaw) = each(
    (Complex { ..answer, real: F64.nan() }, Flaw.not_finite),
    (Complex { ..answer, imaginary: F64.infinity() }, Flaw.not_finite),
    (Complex { ..answer, real: -1e-300 }, Flaw.negative_resistance),
    (answer.conjugate(), Flaw.wrong),
    (answer * 1.000001, Flaw.wrong),
    (Complex { real: 1e200 }, Flaw.wrong),
  )

  Libm.ctanh.answer_next(each([value, answer], [answer, value]))
  _ = tanh_each([argument, argument]) catch e {
    expect e is :bad_value(_, _, found) and found == flaw
    return
  }

  expect false
}

test "too few or too many values are rejected" {
  Libm.ctanh.answer_next([])
  expect tanh_each([argument]) fails :wrong_count(1, 0)
  Libm.ctanh.answer_next([answer, answer])
  expect tanh_each([argument]) fails :wrong_count(1, 2)
}
