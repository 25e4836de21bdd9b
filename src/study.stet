// Checks the user's lines, and searches for routes to add to them, as the options ask.
import ./footprint
import ./line
import ./line_file { Drawn }
import ./offers
import ./options { Options }
import ./own_line { OwnLine }
import ./plan { Proposal, Request }
import ./problem { Problem }
import ./site { Site }

// There's no `proposal` if nothing was searched.
pub data Study { lines: List<OwnLine>, proposal: Proposal? }

// Every line is there, in order and as it was drawn, and is judged under the options that were
// given.
pub spec fn is_right_check(given: Options, land: Site, drawn: [Drawn], lines: [OwnLine]) -> Bool {
  lines.size == drawn.size and every i in 0..lines.size {
    lines[i].name == drawn[i].name
      and lines[i].points == drawn[i].points
      and given.sets_limits_and_prices(lines[i].asked)
      and lines[i].is_rightly_judged(land)
  }
}

// There's a search just if ends were given, and its routes keep the rules, under those options.
pub spec fn is_right_offer(
  given: Options,
  land: Site,
  lines: [OwnLine],
  proposal: Proposal?,
) -> Bool {
  Proposal { asked, routes, wanted } = proposal else return given.from is none
  given.sets_terms(land, asked)
    and routes.size <= wanted
    and wanted == given.routes
    and (routes.size >= 1 or lines.size >= 1)
    and every one in routes { one.is_fit_to_offer(land, asked) }
    and offers.is_fair_choice(routes)
    and any request: Request {
      given.sets_request(request)
        and offers.has_no_near_copies(routes, request.difference)
        and every own in lines {
          if own.standing is :sound(rival) {
            every one in routes { offers.adds_to(one, rival, request.difference) }
          }
        }
    }
}

pub fn Study.new(given: Options, land: Site, drawn: [Drawn]) -> Study {
  claim if succeeds { is_right_check(given, land, drawn, result.lines) }
  claim if succeeds { is_right_offer(given, land, result.lines, result.proposal) }

  // Faulty lines never cost the user a straight line that's clear.
  claim if succeeds
      and result.proposal is some(Proposal { asked, routes, .. })
      and asked.start != asked.end
      and footprint.is_clear(land, [asked.start, asked.end], asked.width)
      and every own in result.lines { own.standing is :faulty(_) } {
    routes.size >= 1
  }

  asked = given.terms(land) else return Study { lines: check(given, land, drawn), proposal: none }
  request = given.request(land, asked)
  ends = [asked.start, asked.end]
  if drawn.first_where(one => not line.have_same_ends(one.points, ends)) is some(stray) {
    fail Problem { message: "line {stray.name} doesn't join --from and --to" }
  }

  lines = check(given, land, drawn)
  routes = plan.propose(land, asked, request, own_line.rivals(lines)) catch failure {
    if lines.is_empty() { fail failure }
    []
  }

  Study { lines, proposal: Proposal { asked, routes, wanted: given.routes } }
}

fn check(given: Options, land: Site, drawn: [Drawn]) -> List<OwnLine> {
  claim is_right_check(given, land, drawn, result)

  drawn.map(one => OwnLine(land, given.terms_between(one.start(), one.end()), one))
}
