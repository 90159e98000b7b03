// Small catalogs and texts that the tests of several subjects share.
import ../lookup { Lookup }

const cards_catalog = """
  \{
    "by": "Sold by \{seller\}",
    "review": "Review: \{text\}",
    "home": "Home",
    "pay": "Proceed to checkout",
    "ships": "Ships to \{place\} today",
    "offer": "\{item\} - \{price\}",
    "brand": "By (\{brand\})"
  \}
  """

pub fn cards() -> Lookup { Lookup.new(cards_catalog, 40) }

// The starts of two of those messages, and a whole one.
pub const sold_by = "⟦q8z·Ṡǒǒǒǒǒḻḋ ḃẏ"
pub const review = "⟦pq9·Ṙẽẽẽṽǐǐẽẽẇ:"
pub const home = "⟦zka·Ḣǒǒṁẽẽ⟧"

pub fn just_home() -> Lookup { Lookup.new(`{"home": "Home"}`, 40) }

// A catalog with short labels, and another whole message.
pub const menu = `{"home": "Home", "help": "Help", "qa": "Q&A", "service": "A/S"}`
pub const help = "⟦kwq·Ḣẽẽẽḻṗ⟧"

// The separators that README.md lists.
pub const separators = "|｜•·ㆍ>›»/"
