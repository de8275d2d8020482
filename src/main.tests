// These tests run the real main on a simulated machine.
import server/scenarios { CommandResult, run_command, start_command, write_file }
import ./complex { Complex }
import ./hyperbolic { Libm }

const vertical = """
  cable RG-213 8 m 50 ohm 0.66 vf 2.0 dB/100m at 10 MHz
  reading 14.000 MHz 19 -12
  reading 14.175 MHz 20 -4
  reading 14.350 MHz 21 4

  """

fn with_tool(scene: fn()) {
  scenarios.run(main, autostart: false, files: [("vertical", vertical)], scene)
}

test "a job comes from a file or from standard input" with scenarios {
  with_tool(() => {
    from_file = run_command("vertical")
    expect from_file.exit_code == 0
    expect from_file.stdout.starts_with("Band:   14.000 to 14.350 MHz, from 3 readings\n")
    expect run_command("", input: vertical) == from_file
    expect run_command("", input: "\u{feff}{vertical}") == from_file
  })
}

test "a negative resistance is rejected with a reason, and changes nothing else" with scenarios {
  at = each("13.900", "14.100", "14.175", "14.500")
  with_tool(() => {
    notice = "Rejected the reading at {at} MHz: its resistance is negative (-3.5 ohm),\n"
      + "which no passive antenna can have. Calibrate the analyzer and measure it again.\n\n"
    expect run_command("", input: "{vertical}reading {at} MHz -3.5 20")
      == CommandResult { stdout: notice + run_command("vertical").stdout }
  })
}

const a_lead = "lead 8 m 50 ohm 0.66 vf 4.6 dB/100m at 10 MHz"

test "a resistance that works back to a negative one is rejected too, and changes nothing else"
    with scenarios {
  (at, ohms) =
    each(("13.900", "-1.63"), ("14.100", "-1.66"), ("14.175", "-1.67"), ("14.500", "-1.73"))
  with_tool(() => {
    reason = "which no passive antenna can have. Calibrate the analyzer and measure it again.\n"
    notices = "Rejected the reading at {at} MHz: its resistance is negative ({ohms} ohm),\n{reason}"
      + "That's with the lead taken out, so check its figures too.\n\n"
      + "Rejected the reading at 14.200 MHz: its resistance is negative (-3.1416 ohm),\n{reason}\n"
    job = "{vertical}{a_lead}\n"
    expect run_command("", input: "{job}reading {at} MHz 1 20\nreading 14.2 MHz -3.1416 20")
      == CommandResult { stdout: notices + run_command("", input: job).stdout }
  })
}

test "if every reading is rejected, there are reasons and no advice" with scenarios {
  with_tool(() => {
    outcome = run_command("", input: vertical.replace("MHz 1", "MHz -1").replace("MHz 2", "MHz -2"))
    expect outcome.exit_code == 2 and outcome.stderr == "coaxcut: there's no usable reading\n"
    expect outcome.stdout.count("Rejected") == 3 and not outcome.stdout.contains("stub")
  })
}

test "input that can't be used exits with 2" with scenarios {
  with_tool(() => {
    expect run_command("x")
      == CommandResult { exit_code: 2, stderr: "coaxcut: \"x\": no such file or folder\n" }
    expect run_command("", input: "target") == CommandResult {
      exit_code: 2,
      stderr: "coaxcut: line 1: expected a line like: target 2.0\n",
    }
  })
}

const a_cable = "cable RG-58 1 m 50 ohm 0.66 vf 4.6 dB/100m at 10 MHz"

fn sweep_at(mhz: Int) -> Text { "# MHz S RI R 50\n{mhz} 0 0\n" }

test "a sweep is relative to the job's folder, or the current one for standard input"
    with scenarios {
  (job, name, mhz) = each(
    ("shack/job", "my sweep", 7),
    ("shack/job", "old/my sweep", 21),
    ("shack/job", "../my sweep", 14),
    ("shack/job", "/card/my sweep", 28),
    ("job", "my sweep", 14),
    ("", "my sweep", 14),
  )

  with_tool(() => {
    input = "{a_cable}\nsweep {name}"
    for (path, text) in [
      ("shack/my sweep", sweep_at(7)),
      ("my sweep", sweep_at(14)),
      ("shack/old/my sweep", sweep_at(21)),
      ("/card/my sweep", sweep_at(28)),
      ("shack/job", input),
      ("job", input),
    ] {
      write_file(path, text)
    }

    expect run_command(job, input: input).stdout
      .starts_with("Band:   {mhz}.000 MHz, from 1 reading\n")
  })
}

test "a sweep that can't be used is named, with any faulty line, and nothing is printed"
    with scenarios {
  (name, reason) = each(
    ("gone.s1p", "no such file or folder"),
    ("empty.s1p", "it has no rows"),
    ("dipole.s1p", "line 3: a row must be three numbers"),
  )

  with_tool(() => {
    write_file("empty.s1p", "")
    write_file(
      "dipole.s1p",
      "# MHz S RI R 50\n7.0 0.2 -0.28\n7.1 0.14 -0.12 0 0 0 0 0 0\n7.2 0.16 0.06\n",
    )
    expect run_command("", input: "{a_cable}\nreading 7 MHz -1 0\nsweep {name}")
      == CommandResult { exit_code: 2, stderr: "coaxcut: line 3: {name}: {reason}\n" }
  })
}

test "two sweeps can't share a frequency, even one that no band uses" with scenarios {
  with_tool(() => {
    write_file("low.s1p", "# MHz S RI R 50\n7.0 0.1 0\n7.3 0.1 0.1\n10 0.5 0.5\n")
    write_file("high.s1p", "# MHz S RI R 50\n10 0.5 0.5\n14 0.2 0\n")
    input = "cable RG-213 0.015 m 50 ohm 0.66 vf 2.0 dB/100m at 10 MHz\n"
      + "band 7 to 7.3 MHz\nsweep low.s1p\nsweep high.s1p\n"
    expect run_command("", input: input)
      == CommandResult { exit_code: 2, stderr: "coaxcut: there are two readings at 10.000 MHz\n" }
  })
}

test "a reader that goes away ends the tool with 141" with scenarios {
  with_tool(() => {
    process = start_command("vertical")
    process.close_output()
    expect process.wait_for_exit(1m) == 141
  })
}

const vertical_sample: [u8] = embed "../samples/vertical-20m.txt"
const dipole_sample: [u8] = embed "../samples/dipole-80m.txt"

test "a target that's met comes with instructions and a ranking" with scenarios {
  with_tool(() => {
    outcome = run_command("", input: vertical_sample)
    expect outcome.exit_code == 0
    expect outcome.stdout.contains("TARGET MET. The SWR is at most 1.53, even if the cuts are off.")
    expect outcome.stdout.contains("Rank  Worst SWR")
  })
}

test "a target that's missed exits with 1, and shows the widest stretch" with scenarios {
  with_tool(() => {
    outcome = run_command("", input: dipole_sample)
    expect outcome.exit_code == 1 and outcome.stdout.contains("TARGET NOT MET")
    expect outcome.stdout.contains("The widest stretch that can be matched is 3.759 to 3.999 MHz")
    expect outcome.stdout.contains("Run 11.900 m of RG-8X from the antenna to a tee.")
    expect outcome.stdout.contains("Cut a stub, 5.297 m of RG-11,")
    expect outcome.stdout.contains("far end SHORTED")
  })
}

// Answers truly, except that one call gets a negative resistance.
shared type FaultyLibm { calls_left: Int }

FaultyLibm is Libm {
  fn ctanh(edit self, arguments: [Complex]) -> List<Complex> {
    @calls_left -= 1
    arguments.map(z => {
      scale = (2.0 * z.real).cosh() + (2.0 * z.imaginary).cos()
      real = if @calls_left == 0 { -0.5 } else { (2.0 * z.real).sinh() / scale }
      Complex { real, imaginary: (2.0 * z.imaginary).sin() / scale }
    })
  }
}

fn FaultyLibm.fail_after(edit self, calls: Int) { @calls_left = calls }

test "a negative resistance from C, in any call, gives a reason and no advice" with scenarios {
  input = vertical + each("", a_lead)
  with Libm = FaultyLibm { calls_left: 0 } {
    with_tool(() => {
      write_file("vertical", input)
      expect run_command("vertical").exit_code == 0
      calls = -Libm.calls_left
      expect calls >= 5
      for call in 1..=calls {
        Libm.fail_after(call)
        outcome = run_command("vertical")
        expect outcome.exit_code == 3 and outcome.stdout == ""
        expect outcome.stderr.contains("would give a cable a negative resistance")
      }
    })
  }
}

// Each file has a job, a line of equals signs, and all that's printed for it.
const cases = embed "../test/cases/"
const sweeps = embed "../test/sweeps/"

test "the worked cases are printed in full" with scenarios {
  (_, bytes) = cases[each(0..cases.size)]
  (input, some(stdout)) = bytes.utf8_lossy().cut_text("=====\n") else panic("it has no output")
  exit_code = if stdout.contains("TARGET MET") { 0 } else { 1 }
  with_tool(() => {
    for (name, contents) in sweeps { write_file(name, contents) }
    expect run_command("", input: input) == CommandResult { exit_code, stdout }
  })
}

test "a fault in the bands exits with 2, after the rejections if it depends on them"
    with scenarios {
  readings = "{a_cable}\nreading 7.0 MHz 62 -40\nreading 7.2 MHz 68 8\nreading 7.3 MHz -3.5 31\n"
    + "reading 21.0 MHz 92 -70\nreading 21.45 MHz 99 -25\nband 7.000 to 7.300 MHz\n"
  (last, stdout) = each(
    ("band 7.3 to 7.4 MHz", ""),
    (
      "band 21.000 to 21.450 MHz",
      "Rejected the reading at 7.300 MHz: its resistance is negative (-3.5 ohm),\n"
        + "which no passive antenna can have. Calibrate the analyzer and measure it again.\n\n",
    ),
  )

  with_tool(() => {
    outcome = run_command("", input: readings + last)
    expect outcome.exit_code == 2 and outcome.stdout == stdout and outcome.stderr.contains("7.300")
  })
}

test "a faulty lead, or a reading that it puts out of range, exits with 2 and prints nothing"
    with scenarios {
  job = "cable RG-213 8 m 50 ohm 0.66 vf 2.0 dB/100m at 10 MHz\n"
    + "reading 14 MHz 30 25\nreading 14.35 MHz 41 33\n"
  (input, message) = each(
    (
      "lead 1 m 50 ohm 0.66 vf 4.6 dB/100m at 10 MHz\n{job}"
        + "lead 2 m 50 ohm 0.66 vf 2.0 dB/100m at 10 MHz\n",
      "line 5: lead was already given",
    ),
    (
      "{job}lead 1 m 50 ohm 66 vf 4.6 dB/100m at 10 MHz\n",
      "line 4: a velocity factor must be a number from 0.1 to 1, but is 66",
    ),
    (
      "{job}reading 14.1 MHz -1 0\nreading 14.2 MHz 0 0\nlead 5.278 m 50 ohm 1 vf 0 dB/100m at 1 MHz",
      "with the lead taken out, the reading at 14.200 MHz "
        + "has a resistance or a reactance that isn't from -1000000 to 1000000",
    ),
  )

  with_tool(() => {
    expect run_command("", input: input)
      == CommandResult { exit_code: 2, stderr: "coaxcut: {message}\n" }
  })
}

test "a job that's too large exits with 2, and prints nothing" with scenarios {
  (input, figure) = each(
    (vertical.replace("14.350", "14350"), "14350.000"),
    (vertical.replace("8 m", "10000 m").replace("2.0 dB", "0 dB"), "1378.836"),
  )

  with_tool(() => {
    outcome = run_command("", input: input)
    expect outcome.exit_code == 2 and outcome.stdout == "" and outcome.stderr.contains(figure)
  })
}
