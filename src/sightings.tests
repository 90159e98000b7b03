import ./testing/shop { shop_lookup, shown, shown_until }

// Describes each sighting in order, as "KEY CONDITION TEXT".
fn seen(text: Str) -> List<Text> {
  screen = Screen.new(text)
  find(screen, shop_lookup()).values().reversed().map(sighting => {
    "{sighting.known?.key else "?"} {sighting.condition.name} {screen.quote(sighting.start, sighting.end)}"
  })
}

test "a whole message may have any value" {
  found = seen(shown("ships", each("Jeju", "", "[특가] Wait... Ǧǒ 2", "12 Main St\n\nSeoul")))
  expect found.size == 1 and found[0].starts_with("ships whole")
}

test "a whole message may wrap anywhere" {
  found = seen(shown("ships", "Jeju").char_list().map(c => "{c}").join("\n"))
  expect found.size == 1 and found[0].starts_with("ships whole")
}

test "a value that the server shortened doesn't make its message unclosed" {
  expect seen(shown("listing", "Wool coat…"))[0].starts_with("listing whole")
}

test "an unclosed message ends with its segment, even in a value" {
  text = each(shown_until("ṫǒ", "add"), shown_until("Jo", "hello", "John")) + each("", "…", "...")
  expect seen("{text}\nContact us")[0].ends_with("unclosed {text}")
}

test "an unclosed message keeps a line that it wrapped to" {
  text =
    each(shown_until("ṫǒǒǒḋ", "ships", "Jeju Island"), shown("hello", "Jeju Isl…").trim_suffix("⟧"))
  expect seen(text.replace("Jeju ", "Jeju\n") + "\nContact us")[0].ends_with("unclosed {text}")
}

test "an unclosed message doesn't borrow a later closing mark" {
  text = shown_until("Jo", "hello", "John")
  after = each(
    "\n{shown("add")}",
    "\nċȧȧṙṫ⟧",
    " {shown("add")}",
    "…\n000⟧",
    "… ċȧȧṙṫ⟧",
    "\n{shown("add")}\n000⟧",
  )
  expect seen(text + after)[0].starts_with("hello unclosed")
}

test "a message may be inside another" {
  inner = each(shown("korea"), shown_until("Ṡ", "korea") + "…")
  found = seen(shown("ships", inner))
  expect found[0] == "ships whole {shown("ships", inner)}"
  expect found.size == 2 and found[1].ends_with(inner)
}

test "other wording between the marks is a mismatch" {
  expect seen(shown("loading", growth: 100))
    == ["loading mismatched {shown("loading", growth: 100)}"]
  expect seen("⟦zzz·Ṅẽẇ Ann⟧") == ["? mismatched ⟦zzz·Ṅẽẇ Ann⟧"]
}

test "an opening mark may be cut off" {
  text = each("⟦", "⟦k3…", "⟦zzz·Ṅẽẇ Ann")
  expect seen(text) == ["? unclosed {text}"]
}
