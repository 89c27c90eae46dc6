// Returns the next pieces as text, with ◆ for an end mark and _ for idling.
fn Playlist.play(edit self, count: Int) -> Text {
  var text = ""
  for _ in 0..count {
    text.push_char(match @next_piece() {
      :character(character) => character
      :end_mark => '◆'
      :idle => '_'
    })
  }

  text
}

fn Playlist.add(edit self, text: Str) -> ignorable HeadlineId { @submit(Wording(text)) }

test "an empty playlist idles until a headline comes" {
  var playlist = Playlist()
  expect playlist.play(2) == "__" and playlist.on_air() is none
  id = playlist.add("a b")
  expect playlist.play(1) == "a" and playlist.on_air() == id
}

test "headlines take turns, and a new one joins the back" {
  var playlist = Playlist()
  playlist.add("a b")
  playlist.add("c")
  expect playlist.play(7) == "a b◆c◆a"
  playlist.add("d")
  expect playlist.headlines().map(headline => headline.text()) == ["a b", "c", "d"]
  expect playlist.play(11) == " b◆c◆d◆a b◆"
}
