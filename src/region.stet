// Ranges of designs, and the best that a whole range could do.

import ./affine { Axis, Inputs }
import ./arc { Arc }
import ./bench { Bench }
import ./bound
import ./design { Design, End }
import ./goal { Goal }
import ./heat { Circuit }
import ./line { Swr }
import ./simplex { Demand }
import ./span { no_line, whole_spans }
import ./survey { Passage, Starts, Wave }
import ./tee { Tee }

// Every design whose line is in one arc and whose stub is in another, on a stretch with any of
// these starts.
pub data Region { line: Arc, stub: Arc, end: End, starts: Starts }

// Between them, these have every design with a stub.
pub fn whole_regions(on: Bench, starts: Starts) -> List<Region> {
  var regions = List<Region>()
  for from_line in [no_line] + whole_spans(on, :line) {
    for end in End.all {
      for stub in whole_spans(on, :stub(end)) {
        regions.push(Region {
          line: Arc { span: from_line },
          stub: Arc { span: stub },
          end,
          starts,
        })
      }
    }
  }

  regions
}

pub fn Region.shortest(self) -> Design {
  Design { line: @line.span.first_piece(), stub: @stub.span.first_piece(), end: @end }
}

// The axes that it can be halved along. There are none if it's one design with one start.
pub fn Region.open_axes(self) -> List<Axis> {
  Axis.all.filter(axis => match axis {
    :line_lag | :line_length => not @line.span.is_single()
    :stub_lag | :stub_length => not @stub.span.is_single()
    :start => not @starts.is_single()
  })
}

pub fn Region.halves(self, axis: Axis) -> List<Region> {
  match axis {
    :line_lag => @line.lags.halves().map(lags => Region { ..self, line: Arc { ..@line, lags } })
    :line_length => @line.span.halves().map(span => Region { ..self, line: Arc { ..@line, span } })
    :stub_lag => @stub.lags.halves().map(lags => Region { ..self, stub: Arc { ..@stub, lags } })
    :stub_length => @stub.span.halves().map(span => Region { ..self, stub: Arc { ..@stub, span } })
    :start => @starts.halves().map(starts => Region { ..self, starts })
  }
}

// The same designs, in ranges that fit them closely. It's none if there aren't any.
pub fn Region.trimmed(self, passages: [Passage]) -> Region? {
  Region {
    ..self,
    line: try @line.trimmed(passages[@line.span.cable]),
    stub: try @stub.trimmed(passages[@stub.span.cable]),
  }
}

fn rounded(swr: F64) -> Swr { line.swr_of_reflection(1.0 - 2.0 / (swr + 1.0)) }

// An SWR that each design reaches somewhere in its stretch, as one of its pieces resonates.
pub fn Region.resonant_swr(self, passages: [Passage], goal: Goal) -> Swr {
  var siemens = 0.0
  for leg in passages[@line.span.cable].legs { siemens = max(siemens, @line.resonant_siemens(leg)) }
  for leg in passages[@stub.span.cable].legs { siemens = max(siemens, @stub.resonant_siemens(leg)) }
  rounded(max(siemens * goal.radio_ohms, 1.0))
}

fn Region.circuit(self, waves: [Wave]) -> Circuit {
  (in_line, in_stub) = (waves[@line.span.cable], waves[@stub.span.cable])
  Circuit {
    line: @line.echo(in_line),
    stub: @stub.echo(in_stub),
    line_nepers: in_line.per_mm.nepers.multiplied_by(@line.lengths()),
    absorbed: in_line.absorbed,
    ohms_ratio: in_line.ohms / in_stub.ohms,
  }
}

// A probe is either one of the shares of the way into a stretch, which moves with its start, or a
// mark that every stretch includes.
pub type Probe = share(Size) | mark(Size)

// Each has a wave for each cable.
pub type Probes = Map<Probe, List<Wave>>

// A probe to try a region at, with the position of a telling error for each piece.
pub data Pick { probe: Probe, line_error: Size = 0, stub_error: Size = 0 }

// Where the SWR is tried, and the probes where the heat is. Any would be sound.
pub data Picks { swr: List<Pick>, heat: List<Probe> }

pub fn Picks.has_for_swr(self, probe: Probe) -> Bool { @swr.any(pick => pick.probe == probe) }

// None of a region's designs does better than `swr`, and this place in it seems to do best.
pub data Outlook { swr: Swr, place: Inputs }

// It's none if no design matches at every pick. None of them does better than `known`.
pub fn Region.outlook(self, probes: Probes, picks: Picks, known: Swr, goal: Goal) -> Outlook? {
  var swr = known, tees = List<Tee>()
  for pick in picks.swr {
    waves = probes[pick.probe]
    lines = @line.view(waves[@line.span.cable], pick.line_error, goal.radio_ohms)
    stubs = @stub.view(waves[@stub.span.cable], pick.stub_error, goal.radio_ohms)
    var reflection = 0.0
    for a in lines.discs {
      for b in stubs.discs { reflection = max(reflection, bound.least_reflection(a, b)) }
    }

    swr = max(swr, line.swr_of_reflection(reflection))
    if swr > goal.target { return none }
    tees.push(Tee { lines: lines.patches, stubs: stubs.patches })
  }

  var musts = List<Demand>()
  for probe in picks.heat {
    musts.extend(@circuit(probes[probe]).demands(goal.least_efficiency()))
  }

  // An Swr has been rounded up, by less than a hundredth.
  floor = tee.floor(tees, musts, max(F64(swr) - 0.01, 1.0), F64(goal.target))
  swr = max(swr, rounded(floor.swr))
  if swr > goal.target { none } else { Outlook { swr, place: floor.place } }
}
