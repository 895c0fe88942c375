fn own(body: Str) -> Text { trim_body([body], is_reply: true).join("") }

test "a divider has two or more hyphens, and then \"Original message\"" {
  divider =
    each("--original message", " --- ORIGINAL  Message ---From: Ann", "--\u{a0}Original message")
  expect trim_attachment("Jay, 1\n{divider}\nOwl, 1") == "Jay, 1"
  other = each("- Original message", "Original message --", "> -- Original message", "-- Original")
  expect own("{other}\nOwl, 1") == "{other}\nOwl, 1"
}

test "only a marked quotation keeps \"wrote:\" from starting a copy" {
  expect own("Jay, 1\nAnn wrote:{each("", "\nOn the pond\n> Owl, 1", "\nBob wrote:\n> Owl, 1")}")
    == "Jay, 1"
  expect own("Ann wrote:\n> Owl, 1\nOwl, 0\nBob wrote:\nOwl, 1") == "Ann wrote:\n> Owl, 1\nOwl, 0"
}

test "the quotation may be in the next piece of the body" {
  pieces: List<Text> = ["Ann wrote:", "", "> Owl, 1\nOwl, 0"]
  expect trim_body(pieces, is_reply: true) == pieces
}

test "a quoted \"wrote:\" doesn't hide the lines below it" {
  expect own("> Bob wrote:\nOwl, 0") == "> Bob wrote:\nOwl, 0"
}

test "a copied header is left out, even if its subject ends with \"wrote:\"" {
  expect own("Jay, 1\nFrom: Ann\nDate: 2027-05-01\nSubject: What I wrote:\nOwl, 1") == "Jay, 1"
}

test "a From line starts a copy only if a Subject line is within the next 11" {
  near = "Jay, 1\nFrom: Ann\n{"To: club\n".repeat(10)}Subject: List"
  far = "Jay, 1\nFrom: Ann\n{"To: club\n".repeat(11)}Subject: List"
  expect own(near) == "Jay, 1"
  expect own(far) == far
}

test "a paragraph's margins don't count toward those 11 lines, but other blank lines do" {
  header = "Jay, 1\nFrom: Ann\n{"To: club\n".repeat(10)}"
  expect own("{header}{margin}\n {margin}\nSubject: List") == "Jay, 1"
  expect own("{header}\nSubject: List") == "{header}\nSubject: List"
}

test "a Subject line in a copy doesn't hide the lines above it" {
  expect own("From: my yard\nJay, 1\nAnn wrote:\nSubject: List") == "From: my yard\nJay, 1"
}

test "\"Forwarded Message\" starts no copy" {
  forwarded = "-------- Forwarded Message --------\nSubject: List\nFrom: Ann\n\nOwl, 1"
  expect own(forwarded) == forwarded
}

test "any text can be trimmed" (pieces: List<Text>, is_reply: Bool) {
  expect trim_body(pieces, is_reply).size == pieces.size
}
