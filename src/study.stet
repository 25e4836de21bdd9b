// Checks the user's lines, and searches for routes to add to them, as the options ask.
import ./line_file { Drawn }
import ./offers
import ./options { Options }
import ./own_line { OwnLine }
import ./plan { Proposal, Request }
import ./problem { Problem }
import ./site { Site }
import ./terms { Terms }

// There's no `proposal` if nothing was searched.
pub data Study { lines: List<OwnLine>, proposal: Proposal? }

// There's a search just if ends were given, and its routes keep the rules, under those options.
pub spec fn is_right_offer(
  given: Options,
  land: Site,
  lines: [OwnLine],
  proposal: Proposal?,
) -> Bool {
  Proposal { asked, routes, wanted } = proposal else return given.from is none
  given.sets_terms(land, asked)
    and routes.size <= wanted
    and wanted == given.routes
    and (routes.size >= 1 or lines.size >= 1)
    and every one in routes { one.is_fit_to_offer(land, asked) }
    and offers.is_fair_choice(routes)
    and any request: Request {
      given.sets_request(request) and offers.has_no_near_copies(routes, request.difference)
    }
}

pub fn Study.new(given: Options, land: Site, drawn: [Drawn]) -> Study {
  claim if succeeds { is_right_offer(given, land, result.lines, result.proposal) }

  asked = given.terms(land) else return Study { lines: check(given, land, drawn), proposal: none }
  request = given.request(land, asked)
  if drawn.first_where(one => not joins_ends(asked, one)) is some(stray) {
    fail Problem { message: "line {stray.name} doesn't join --from and --to" }
  }

  lines = check(given, land, drawn)
  routes = plan.propose(land, asked, request, own_line.rivals(lines)) catch failure {
    if lines.is_empty() { fail failure }
    []
  }

  Study { lines, proposal: Proposal { asked, routes, wanted: given.routes } }
}

fn joins_ends(asked: Terms, one: Drawn) -> Bool {
  ends = (one.start(), one.end())
  ends == (asked.start, asked.end) or ends == (asked.end, asked.start)
}

fn check(given: Options, land: Site, drawn: [Drawn]) -> List<OwnLine> {
  drawn.map(one => OwnLine(land, given.terms_between(one.start(), one.end()), one))
}
