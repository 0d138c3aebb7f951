// Saves a chain as a text file in the working folder.
import io
import ./chain { Chain }
import ./deal_name { DealName }
import ./words

const author_column = 42

fn text_of(poem: Chain, deal_name: DealName) -> Text {
  var text = "Before the Cup Arrives\nLinked verse from the garden stream, {deal_name.title()}\n"
  for at, verse in poem.verses {
    if poem.cup_beginning_at(at) is some(cup) { text.add("\n-- {cup.title()} --\n") }
    var lines = words.lines_of(verse.cards)
    edit final = lines[lines.size - 1]
    final = final.pad_end(author_column) + verse.signature()
    text.add("\n{lines.join("\n")}\n")
  }

  text
}

fn path_of(name: Str) -> Path { "./{name}" }

// Returns false, and writes nothing, if something already has the name.
fn create(name: Str, text: Str) -> Bool {
  claim if succeeds and result { io.save_new returned _ }
  claim if succeeds and not result { io.save_new failed io.Error { reason: :exists, .. } }
  claim before io.save_new(path, saved) { identical(path, path_of(name)) and saved == text.bytes }

  io.save_new(path_of(name), text) catch io.Error { reason: :exists, .. } { return false }
  true
}

// Returns the name of the file, which is the first free one of poem-7.txt, poem-7-2.txt and so on.
// A poem that's been saved keeps its name, and is only written again if nothing has that name.
pub fn save(poem: Chain, deal_name: DealName, saved_as: Text? = none) -> Text {
  claim if succeeds and saved_as is none { create(name: result) returned true }
  claim if succeeds and saved_as is some(name) { result == name and create(name) returned _ }
  claim before create(text: saved) {
    last text_of(poem, deal_name) returned whole and saved == whole
  }

  text = text_of(poem, deal_name)
  if saved_as is some(name) {
    _ = create(name, text)
    return name
  }

  var number = 1
  loop {
    name = if number == 1 {
      "poem-{deal_name.seed}.txt"
    } else {
      "poem-{deal_name.seed}-{number}.txt"
    }

    if create(name, text) { return name }
    number += 1
  }
}
