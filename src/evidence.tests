import math { tau }
import ./butter
import ./cocoa { References, Scene, Shot, Widths, melt }
import ./profile { Bin }
import ./whole_fit

fn traces_of(shot: Shot, known: References) -> List<Trace> {
  whole_fit.evidence_in(shot.profile, shot.readings(), known.patterns, butter.search).traces
}

fn Trace.areas(self) -> List<F64> { ([@main] + @required).map(sight => sight.measure.area) }

test "each ring has its own area, though it has no summit beside another form's" {
  known = each(Widths.all).references()
  sample = melt + known.crystals("V", 90.0, 0.004) + known.crystals("VI", 300.0, 0.004)
  traces = traces_of(Scene { sample, seconds: 1e4 }.shot(), known)
  for (form, areas) in [("V", [90.0, 30.0, 21.0, 21.0][..]), ("VI", [300.0, 80.0, 120.0][..])] {
    found = traces[known.position(form)].areas()
    for place, area in areas { expect found[place].is_near(area, 1.0) }
  }

  for form in ["I", "II", "III", "IV"] {
    other = traces[known.position(form)]
    expect other.need is none and other.areas().all(area => area.abs() < 1.0)
  }
}

test "a ring that isn't there gets next to nothing from its own form's flanks" {
  (known, place) = (Widths.wide.references(["V"]), each(1..4))
  var rings = known.crystals("V", 400.0)
  lost = rings.remove(place)
  sight =
    traces_of(Scene { sample: melt + rings, seconds: 100.0 }.shot(), known)[0].required[place - 1]

  // It isn't quite 0, since the lopsided pattern moves the best shift.
  expect sight.measure.area < 0.1 * lost.area
}

// Whether form II's ring is in view and would show, with an empty bin this far from it.
fn view_with_gap(widths: Widths, distance: F64) -> (Bool, Bool) {
  known = widths.references(["II"])
  var shot = Scene { sample: melt + known.crystals("II", 400.0) }.shot()
  shot.profile.bins[cocoa.axis.bin_of(tau / 4.24 + distance)] = Bin { pixels: 0, intensity: none }
  sight = traces_of(shot, known)[0].main
  (sight.is_in_view, sight.would_show)
}

// A ring needs three quarters of its own width on each side, and a bin more.
test view_with_gap {
  :narrow, 0.0    => (false, false)
  :narrow, 0.028  => (true, false)
  :narrow, 0.04   => (true, true)
  :unequal, 0.04  => (false, false)
  :unequal, 0.056 => (true, false)
  :unequal, 0.07  => (true, true)
}
