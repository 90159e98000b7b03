// Stands in for the portal, which turns a message into the text on a screen.
import unicode
import ../alphabet
import ../message { Part }

// What the portal may insert in a message.
pub table Value | text: Str {
  empty         | ""
  english       | "Your cart"
  korean        | "[특가] 김민준"
  accented      | "José Ångström"
  price         | "₩12,000"
  date          | "1/9/2027"
  sizes         | "Wool Coat S/M"
  listing       | "남녀공용·빅사이즈 상ㆍ하의"
  address       | "https://shop.example/cart"
  product       | "Samsung Galaxy S24 Ultra Titanium Black with free cover and charger"
}

// Each choice uses up one of the picks, and takes its last branch once they've run out.
pub fn render(source: Str, picks: [u8], value: Str) -> Text {
  var picks_left = copy picks
  render_parts(message.parse(source), edit picks_left, value)
}

fn render_parts(parts: [Part], edit picks: List<u8>, value: Str) -> Text {
  var text = ""
  for part in parts {
    match part {
      :wording(wording) => text.add(wording)
      :escape(escape) => text.add(escape.shown)
      :value(_) => text.add(value)
      :tag(_) => {}
      :choice(choice) => {
        count = choice.branches.size
        index = if picks.pop() is some(pick) { Int(pick) % count } else { count - 1 }
        text.add(render_parts(choice.branches[index].parts, edit picks, value))
      }
    }
  }

  text
}

// It may be in either case.
pub fn is_imitation_letter(c: Char) -> Bool { alphabet.is_accented(unicode.fold_char(c)) }
