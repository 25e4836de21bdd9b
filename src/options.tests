import system { FakeEnv }
import ./sketch { at, site_of }

with Env = FakeEnv.new()

// The ends are 500 m apart.
const usual = "site --from 50,50 --to 450,350 --width 10"

// A later option replaces an earlier one.
fn given(more: Str) -> Options {
  Env.arguments = "{usual} {more}".words().map(word => "{word}")
  cli.read<Options>("corridor")
}

fn plain() -> Site { site_of("{"a".repeat(50)}\n".repeat(40)) }

fn terms_for(more: Str) -> Terms { given(more).terms(plain()) else panic("it has ends") }

fn request_for(more: Str) -> Request { given(more).request(plain(), terms_for(more)) }

test "the defaults are the ones in the README" {
  expect terms_for("") == Terms {
    start: at(50, 50),
    end: at(450, 350),
    width: 1000,
    max_bend: 60.0,
    min_span: 1000,
    prices: Prices { per_metre: 500.0, per_bend: 20_000.0, per_degree: 1000.0 },
  }

  expect request_for("")
    == Request { count: 4, difference: Difference { separation: 2500, percent: 30 }, spacing: none }
  expect given("").road_percent == 50
}

test "each option sets its own term" {
  expect terms_for(
    "--from 60.01,70.02 --to 80.03,90.04 --width 12.34 --max-bend 41.5 --min-span 56.78 "
      + "--line-cost 1.5 --bend-cost 2.5 --degree-cost 3.5"
  )
    == Terms {
      start: Point { x: 6001, y: 7002 },
      end: Point { x: 8003, y: 9004 },
      width: 1234,
      max_bend: 41.5,
      min_span: 5678,
      prices: Prices { per_metre: 1.5, per_bend: 2.5, per_degree: 3.5 },
    }

  expect request_for("--routes 7 --difference 45 --separation 3.21 --spacing 12.5")
    == Request { count: 7, difference: Difference { separation: 321, percent: 45 }, spacing: 1250 }
  expect request_for("--round 2.5").step == 250
}

test "the least span is the width, unless it's given, even as 0" {
  expect terms_for("--width 33.33").min_span == 3333
  expect terms_for("--min-span 0").min_span == 0
}

test "the separation is two widths or 5% of the direct distance, unless it's given, even as 0" {
  expect request_for("--width 12.49").difference.separation == 2500
  expect request_for("--width 12.51").difference.separation == 2502
  expect request_for("--separation 0").difference.separation == 0
}
