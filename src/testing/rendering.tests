// Stands in for the portal, which turns a message into the text on a screen.
import ../message { Part }

// Each choice uses up one of the picks, and takes its last branch once they've run out.
pub fn render(source: Str, picks: [u8], value: Str) -> Text {
  var picks_left = copy picks
  render_parts(message.parse(source), edit picks_left, value)
}

fn render_parts(parts: [Part], edit picks: List<u8>, value: Str) -> Text {
  var text = ""
  for part in parts {
    match part {
      :wording(wording) => text.add(wording)
      :escape(escape) => text.add(escape.shown)
      :value(_) => text.add(value)
      :tag(_) => {}
      :choice(choice) => {
        count = choice.branches.size
        index = if picks.pop() is some(pick) { Int(pick) % count } else { count - 1 }
        text.add(render_parts(choice.branches[index].parts, edit picks, value))
      }
    }
  }

  text
}
