// The sentences that the page says about a game.
import ./hoops { Label }

// Such as "red and blue", or "no hoop".
pub fn label_words(label: Label) -> Text {
  match label.hoops() {
    [] => "no hoop"
    [only] => "{only.name} only"
    [first, second] => "{first.name} and {second.name}"
    else => "all three"
  }
}
