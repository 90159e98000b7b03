// Text outside the marks, from the command line.
import server/scenarios
import ./testing/commands { expect_checked }
import ./testing/diagnosis { hard_coded }
import ./testing/fixtures { help, home, menu }

test "wording that touches an address is untranslated, and the address isn't" with scenarios {
  screen = """
    Email:care@hanmall.kr
    고객센터(care@hanmall.kr)
    Link:http://old.hanmall.kr
    @hanmall
    (www.hanmall.kr)
    "www.hanmall.kr"
    <care@hanmall.kr>
    https://hanmall.kr/help?topic=returns
    care@hanmall.kr,or

    """
  expect_checked(`{"mail": "Email:care@hanmall.kr"}`, screen, [
    `1:1: untranslated: "Email:care@hanmall.kr": it looks like the English of mail`,
    "2:1: untranslated: \"고객센터(care@hanmall.kr)\": {hard_coded}",
    "3:1: untranslated: \"Link:http://old.hanmall.kr\": {hard_coded}",
    "4:1: untranslated: \"@hanmall\": {hard_coded}",
    "9:1: untranslated: \"care@hanmall.kr,or\": {hard_coded}",
  ])
}

test "ㆍ and ℹ️ aren't letters" with scenarios {
  expect_checked(menu, "{home} ㆍ {help}\n{home}ㆍ{help}\nℹ️\n남ㆍ여\n", [
    "4:1: untranslated: \"남ㆍ여\": {hard_coded}",
  ])
}

const products = "Samsung Galaxy Buds Pro\n무선 이어폰\nNike\n"

test "a listed name passes however it's spaced or wrapped" with scenarios {
  screen = """
    Samsung Galaxy
    Buds Pro
    ₩189,000
    무선이어폰
    {home}
    무선 이어
    폰
    SAMSUNG
    Galaxy Bu

    ds Pro

    """
  expect_checked(menu, screen, [], products)
}

test "but it has to be whole, with no other word or mark in it" with scenarios {
  screen = """
    Samsung Galaxy
    Contact us
    Buds Pro
    Samsung Galaxy
    {home}
    Buds Pro
    Samsung Galaxy
    Buds Pro with free gift
    Nikes
    Samsung Galaxy Bu…

    """
  findings = [1, 2, 3, 4, 6, 8, 9, 10].map(line => {
    "{line}:1: untranslated: \"{screen.lines()[line - 1]}\": {hard_coded}"
  })

  expect_checked(menu, screen, findings, products)
}

test "a short label is found beside a separator or a count" with scenarios {
  screen = """
    {home} | Q&A | {help}
    • Q&A
    Q&A (12)
    A/S >
    S | M | L
    R&D (3)
    {home}ㆍQ&Aㆍ{help}
    1 | Q&A 12 | M
    남ㆍ여

    """
  expect_checked(menu, screen, [
    `1:14: untranslated: "| Q&A |": it looks like the English of qa`,
    `2:1: untranslated: "• Q&A": it looks like the English of qa`,
    `3:1: untranslated: "Q&A (12)": it looks like the English of qa`,
    `4:1: untranslated: "A/S >": it looks like the English of service`,
    `7:13: untranslated: "ㆍQ&Aㆍ": it looks like the English of qa`,
    `8:1: untranslated: "1 | Q&A 12 | M": it looks like the English of qa`,
    "9:1: untranslated: \"남ㆍ여\": {hard_coded}",
  ])
}

test "check tells fragments of a sentence from separate messages" with scenarios {
  english = `{"have": "You have", "left": "coupons left", "thanks": "Thank you."}`
  screen = """
    ⟦331·Ẏǒǒǔǔ ḣȧȧṽẽẽ⟧ Gold Club ⟦v30·ċǒǒǒǔǔṗǒǒṅṡ ḻẽẽḟṫ⟧
    ⟦331·Ẏǒǒǔǔ ḣȧȧṽẽẽ⟧ 1/9/2027 ⟦v30·ċǒǒǒǔǔṗǒǒṅṡ ḻẽẽḟṫ⟧
    ⟦331·Ẏǒǒǔǔ ḣȧȧṽẽẽ⟧ / ⟦v30·ċǒǒǒǔǔṗǒǒṅṡ ḻẽẽḟṫ⟧
    ⟦9br·Ṫḣȧȧȧṅǩ ẏǒǒǔǔ.⟧ ⟦331·Ẏǒǒǔǔ ḣȧȧṽẽẽ⟧
    ⟦9br·Ṫḣȧȧȧṅǩ ẏǒǒǔǔ.⟧ ⟦v30·ċǒǒǒǔǔṗǒǒṅṡ ḻẽẽḟṫ⟧
    ⟦9br·Ṫḣȧȧȧṅǩ ẏǒǒǔǔ.⟧ Come again ⟦331·Ẏǒǒǔǔ ḣȧȧṽẽẽ⟧
    ⟦331·Ẏǒǒǔǔ ḣȧȧṽẽẽ⟧
    ⟦v30·ċǒǒǒǔǔṗǒǒṅṡ ḻẽẽḟṫ⟧

    """
  expect_checked(english, screen, [
    `1:1: joined fragments: "⟦331·Ẏǒǒǔǔ ḣȧȧṽẽẽ⟧ Gold Club ⟦v30·ċǒǒǒǔǔṗǒǒṅṡ ḻẽẽḟṫ⟧": have + left run together; "Gold Club" is a value or is untranslated`,
    `2:1: joined fragments: "⟦331·Ẏǒǒǔǔ ḣȧȧṽẽẽ⟧ 1/9/2027 ⟦v30·ċǒǒǒǔǔṗǒǒṅṡ ḻẽẽḟṫ⟧": have + left run together`,
    `5:1: joined fragments: "⟦9br·Ṫḣȧȧȧṅǩ ẏǒǒǔǔ.⟧ ⟦v30·ċǒǒǒǔǔṗǒǒṅṡ ḻẽẽḟṫ⟧": thanks + left run together`,
    "6:22: untranslated: \"Come again\": {hard_coded}",
  ])
}

test "check finds short labels and single letters that aren't English, and passes amounts"
    with scenarios {
  english = `{"qa": "Q&A", "service": "A/S", "kg": "kg"}`
  screen = """
    Q&A12
    Q&AㆍA/S
    Nike Q&A
    Q&A/A/S
    5kg
    Nike x 2
    홈
    Ø 30
    ftp://hanmall.kr
    3일전

    """
  findings: List<Text> = [
    `1:1: untranslated: "Q&A12": it looks like the English of qa`,
    `2:1: untranslated: "Q&AㆍA/S": it looks like the English of qa or service`,
    `3:1: untranslated: "Nike Q&A": it looks like the English of qa`,
    "7:1: untranslated: \"홈\": {hard_coded}",
    "8:1: untranslated: \"Ø 30\": {hard_coded}",
    "9:1: untranslated: \"ftp://hanmall.kr\": {hard_coded}",
  ]

  expect_checked(english, screen, findings, names: "Nike\n")
}
