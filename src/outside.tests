// What's called untranslated outside the marks.
import unicode
import server/scenarios
import ./addresses
import ./lookup { Lookup }
import ./testing/commands { expect_checked }
import ./testing/diagnosis { diagnosed, english_of, hard_coded, untranslated }
import ./testing/fixtures { help, home, just_home, menu, separators }
import ./testing/samples { ScreenScrap }
import ./testing/shop { shown }

test "English from the catalog is traced to its message" {
  expect diagnosed("ADD TO CART").reasons() == [english_of("add")]
  expect diagnosed(each("Your cart is empty", "12 items")).reasons() == [english_of("count")]
  expect diagnosed("Ships to 3 items today").reasons() == [english_of("ships")]
}

test "wording that's no message's English may be hard-coded" {
  expect diagnosed(each("Contact us", "Add to", "Qty:3", "홈", "{shown("have")} 3 gifts")).reasons()
    == [untranslated]
}

test "prices, codes, signs and addresses aren't wording" {
  expect diagnosed(each("₩12,000", "12,000원", "2027-01-09", "A1234", "2 x 5kg", "| » ★")).reasons()
    == []
  address = each("https://shop.example/cart", "www.shop.example", "help@shop.example")
  expect diagnosed(address).reasons() == []
}

test "wording that touches an address is untranslated, and the address isn't" with scenarios {
  screen = """
    Email:care@hanmall.kr
    고객센터(care@hanmall.kr)
    Link:http://old.hanmall.kr
    @hanmall
    (www.hanmall.kr)
    "www.hanmall.kr"
    <care@hanmall.kr>
    https://hanmall.kr/help?topic=returns
    care@hanmall.kr,or

    """
  expect_checked(`{"mail": "Email:care@hanmall.kr"}`, screen, [
    `1:1: untranslated: "Email:care@hanmall.kr": it looks like the English of mail`,
    "2:1: untranslated: \"고객센터(care@hanmall.kr)\": {hard_coded}",
    "3:1: untranslated: \"Link:http://old.hanmall.kr\": {hard_coded}",
    "4:1: untranslated: \"@hanmall\": {hard_coded}",
    "9:1: untranslated: \"care@hanmall.kr,or\": {hard_coded}",
  ])
}

test "a screen is judged as if what make takes for addresses weren't there" (
  scraps: List<ScreenScrap>,
) {
  screen = scraps.map(scrap => scrap.text).join("")
  mask = addresses.find([:wording(screen)])[0]
  var rest = ""
  for at, c in screen.char_list() {
    // What's left of these signs can't be taken for an address, even by mistake.
    rest.push_char(if mask[at] or c is '@' | ':' | '.' { ',' } else { c })
  }

  expect (screen, diagnosed(screen, just_home()).lines())
    == (screen, diagnosed(rest, just_home()).lines())
}

test "ㆍ and ℹ️ aren't letters" with scenarios {
  expect_checked(menu, "{home} ㆍ {help}\n{home}ㆍ{help}\nℹ️\n남ㆍ여\n", [
    "4:1: untranslated: \"남ㆍ여\": {hard_coded}",
  ])
}

test "no separator or emoji is wording, or makes one word of those beside it" {
  var signs = separators.char_list()
  ranges = unicode.property_ranges("Emoji") else panic("Unicode has this property")
  for range in ranges.chunks(2) {
    for code in range[0]..=range[1] { signs.push(Char.of(u32(code)) else continue) }
  }

  for sign in signs.filter(c => not c.is_digit()) {
    screen = "{sign}\nS{sign}M\n3{sign}무료"
    expect (screen, diagnosed(screen, just_home()).lines()) == (screen, [3])
  }
}

test "no separator or emoji counts as a letter of a message" {
  sign = each((separators + "ℹ★").char_list())
  lookup = Lookup.new("\{\"size\": \"M {sign}\", \"save\": \"Save {sign}\"\}", 0)
  found = diagnosed("M {sign}\nSign in\nṠȧṽẽ", lookup)
  expect found.lines_and_kinds() == [(2, :untranslated), (3, :clipped)]
}
