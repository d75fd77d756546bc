test "a seed always prints the same edition, and the next seed prints another" {
  expect Edition(7) == Edition(7)
  expect Edition(7).news != Edition(8).news
  expect Edition(7).sheets[0].print != Edition(8).sheets[0].print
}

test "the first edition has the mayor on page three" {
  expect Edition(1).news[page_three].text() == "MAYOR BUYS TIGER SHARK TANK"
}

test "every sheet has room to breed and stops to court, and its print keeps inside the margins" {
  edition = Edition(each(1, 2, 3, 500, 999_999))
  expect edition.sheets.size == sheet_count
  expect edition.nearest_sheet(edition.misprint()) == page_three
  for sheet in edition.sheets {
    expect sheet.print.nooks.size > 150 and sheet.print.stops.size > 25
    expect sheet.print.letters.all(letter => 7 <= letter.at.x <= 113 and letter.at.y < 142)
  }
}

expect parse_seed(each("0", "-3", "tea", "1000000", "")) is none
