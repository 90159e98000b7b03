// A small catalog, and its imitations, for the tests that read screens.
import json
import ../catalog
import ../lookup { Lookup }
import ./rendering

const english = """
  \{
    "add": "Add to cart",
    "hello": "Hello, \{name\}",
    "welcome": "\{name\}, welcome back!",
    "ships": "Ships to <b>\{place\}</b> today",
    "count": "\{n, plural, =0 \{Your cart is empty\} one \{One item\} other \{# items\}\}",
    "added": "\{item\} was added to your cart.",
    "have": "You have",
    "left": "coupons left",
    "korea": "South Korea",
    "thanks": "Thank you.",
    "loading": "Loading...",
    "listing": "\{title\}\\n\\nSold by \{seller\}"
  \}
  """

pub fn shop_lookup() -> Lookup { Lookup.new(english, 40) }

// What the portal shows for a message.
pub fn shown(key: Str, value: Str = "", picks: [u8] = [], growth: Int = 40) -> Text {
  rendering.render(json.parse(catalog.imitate(english, growth)).at(key).text(), picks, value)
}

// The same, up to the end of `last`.
pub fn shown_until(last: Str, key: Str, value: Str = "") -> Text {
  text = shown(key, value)
  (before, some(_)) = text.cut_text(last) else panic("{text} doesn't have {last}")
  "{before}{last}"
}
