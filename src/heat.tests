import ./fixtures { design_of, job_of }
import ./model
import ./simplex { Point }

fn exact(nepers: F64, lag: F64) -> Echo {
  Echo { nepers: Affine { center: nepers }, lag: Affine { center: lag } }
}

test "one design meets the demands just if the plain model's loss is within the limit" (
  resistance: u8,
  reactance: i8,
  lengths: (u8, u8),
) {
  asked = job_of([
    "cable a 1 m 75.5 ohm 0.8 vf 90 dB/100m at 430 MHz",
    "cable b 1 m 50 ohm 0.66 vf 200 dB/100m at 430 MHz",
    "reading 430 MHz {Int(resistance) + 1} {reactance}",
  ])

  point = asked.bands[0].antenna.readings[0]
  in_line = asked.cables[0].propagation(point.frequency) * (2.0 * F64(lengths.0))
  in_stub = asked.cables[1].propagation(point.frequency) * (2.0 * F64(lengths.1))
  antenna = (point.impedance / 75.5).flipped() * -1.0
  circuit = Circuit {
    line: exact(in_line.real - antenna.magnitude().ln(), in_line.imaginary - antenna.angle()),
    stub: exact(in_stub.real, in_stub.imaginary),
    line_nepers: Affine { center: in_line.real },
    absorbed: Affine { center: 1.0 - antenna.magnitude_squared() },
    ohms_ratio: 75.5 / 50.0,
  }

  cut = design_of(lengths.0, lengths.1, cables: (0, 1))
  efficiency = 10.0.pow(-model.loss_db(asked, cut, point) / 10.0)
  expect not circuit.demands(efficiency).any(demand => demand.is_missed_at(Point {}))
  expect circuit.demands(efficiency * 1.001)[1].is_missed_at(Point {})
}
