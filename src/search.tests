import ./route { Route }
import ./scope
import ./sketch { at, site_of, terms_of }

fn route_found(drawing: Str, asked: Terms) -> Route? {
  land = site_of(drawing, fee: 5000)
  net = Network(land, asked, scope.whole_site(land, 500))
  points = try find_line(net, asked, Weights.real(land, asked), each(Pass.all))
  Route(land, asked, points) else panic("the search broke a rule")
}

test "open ground is crossed in a straight line, at any bearing" {
  asked = terms_of(at(6, 7), at(53, 24), max_bend: each(0.0, 45.0))
  expect route_found("aaaaaa\naaaaaa\naaaaaa", asked)?.points == [asked.start, asked.end]
}

test "a corridor passes a gap that it just fits, and no narrower one" {
  drawing = "aaa~aaa\naaaaaaa\naaaaaaa\naaa~aaa"
  expect route_found(drawing, terms_of(at(15, 20), at(55, 20), width: 20)) is not none
  expect route_found(drawing, terms_of(at(15, 20), at(55, 20), width: 21)) is none
}

test "a corner is turned only if the limit allows it" {
  drawing = "###a\n###a\naaaa"
  expect route_found(drawing, terms_of(at(5, 5), at(35, 25)))?.points
    == [at(5, 5), at(35, 5), at(35, 25)]
  expect route_found(drawing, terms_of(at(5, 5), at(35, 25), max_bend: 60.0)) is none
}

test "an owner who's already paid is preferred to a new one on cheaper ground" {
  drawing = """
    aabbbAAAAbbb
    aabbbAAAAbbb
    aabbbccccbbb
    aabbbccccbbb
    """
  expect route_found(drawing, terms_of(at(5, 5), at(115, 5)))?.owners == [0, 1]
}

test "the ledger charges for just the owners that a way hasn't paid" (payments: List<(u8, u8)>) {
  fees = [1.0, 2.0, 4.0, 8.0, 16.0]
  var ledger = Ledger(5), ways: List<(u32, Set<u32>)> = [(0, Set())]
  for (choice, bits) in payments {
    (entry, paid) = ways[Int(choice) % ways.size]
    owners = [u32(0), 1, 2, 3, 4].filter(owner => ((bits >> owner) & 1) == 1)
    now_paid = paid.union(Set.of(owners))
    ways.push((ledger.pay(entry, owners), copy now_paid))
    expect ledger.fees_due([0, 1, 2, 3, 4], fees)
      == 31.0 - now_paid.keys().sum(owner => fees[owner])
  }
}
