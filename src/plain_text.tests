import ./samples { body_of }

test "flowed lines are joined, but not across a quote or a signature" {
  flowed = "Content-Type: text/plain; format=Flowed"
  expect body_of("{flowed}\n\nBake \nsale \n> Old \n> news\n From me \n-- \nAl").text
    == "Bake sale\n> Old news\nFrom me\n--\nAl"
  expect body_of("{flowed}; delsp=yes\n\nA  \nwell- \nknown cat").text == "A well-known cat"
}

test "control characters and spare blank lines are removed" {
  expect body_of("Subject: x\n\n\n \n  One\u{1b}\u{0} \r\n\r\n\r\ntwo\tand\rthree\n\n").text
    == "  One\n\ntwo\tand\nthree"
}
