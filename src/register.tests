fn refusal(owner_rows: Str, parcel_rows: Str) -> Text {
  _ = parse_parcels(
    "parcel,owner\n{parcel_rows}",
    parse_owners("owner,negotiation_cost\n{owner_rows}"),
  ) catch e {
    return e.message
  }

  "accepted"
}

test "an owner's parcels are matched to them however the name is typed" {
  owners = parse_owners("owner,phone,negotiation_cost\n\"Lee, Ann\",555,900\nBo,, 0\n")
  expect owners == [Owner { name: "Lee, Ann", fee: 900 }, Owner { name: "Bo", fee: 0 }]
  expect parse_parcels("parcel,owner\n7, bo\n3,\"LEE, ANN\"\n4,Bo\n", owners) == [
    Parcel { number: 7, owner: 1 },
    Parcel { number: 3, owner: 0 },
    Parcel { number: 4, owner: 1 },
  ]
}

test "a name with accents is one owner too, in either case" {
  owners = parse_owners("owner,negotiation_cost\nBo,1\nÉva Öst,2\n")
  expect parse_parcels("parcel,owner\n1,ÉVA ÖST\n2,éva öst\n", owners).map(one => one.owner)
    == [1, 1]
  expect refusal("Éva,1\néva,2\n", "") == "éva is listed twice"
}

test "a mistake is named" {
  expect refusal("Ann,1\nann,2\n", "") == "ann is listed twice"
  expect refusal(" ,1\n", "") == "an owner has no name"
  expect refusal("Ann,-1\n", "").contains("negotiation_cost")
  expect refusal("Ann,1\n", "1,Ann\n1,Ann\n") == "parcel 1 is listed twice"
  expect refusal("Ann,1\n", "1,Anne\n") == `parcel 1: "Anne" isn't in owners.csv`
}
