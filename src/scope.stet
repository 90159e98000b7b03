// The part of the catalog that a round tests.
import ./lookup { Lookup }

// With no keys, it's the whole catalog.
pub type Scope { keys: List<Text> }

// These keys cover no message.
pub data Uncovered { keys: List<Text> }

pub fn Scope.new(keys: [Text], lookup: Lookup) -> Scope {
  idle = keys.filter(key => not lookup.messages.any(known => covers(key, known.key)))
  if not idle.is_empty() { fail Uncovered { keys: idle } }
  Scope { keys }
}

pub fn Scope.has(self, message_key: Str) -> Bool {
  @keys.is_empty() or @keys.any(key => covers(key, message_key))
}

fn covers(key: Str, message_key: Str) -> Bool {
  message_key.strip_prefix(key) is some(rest) and (rest.is_empty() or rest.starts_with("."))
}

test covers {
  "cart", "cart"        => true
  "cart", "cart.add"    => true
  "cart", "cart.tips.0" => true
  "cart", "cartoon"     => false
  "cart", "my.cart"     => false
  "cart.add", "cart"    => false
  "cart.", "cart.add"   => false
  "Cart", "cart"        => false
  "", "cart"            => false
}
