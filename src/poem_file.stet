// Saves a chain as a text file in the working folder.
import io
import ./chain { Chain }
import ./words

const author_column = 42

fn text_of(poem: Chain, seed: u32) -> Text {
  var text = "Before the Cup Arrives\nLinked verse from the garden stream, deal {seed}\n"
  for at, verse in poem.verses {
    if poem.cup_beginning_at(at) is some(cup) { text.add("\n-- {cup.title()} --\n") }
    var lines = words.lines_of(verse.cards)
    edit final = lines[lines.size - 1]
    final = final.pad_end(author_column) + verse.signature()
    text.add("\n{lines.join("\n")}\n")
  }

  text
}

// Returns the name of the file, which is the first free one of poem-7.txt, poem-7-2.txt and so on.
pub fn save(poem: Chain, seed: u32) -> Text {
  claim if succeeds { io.save_new returned _ }
  claim before io.save_new(data: saved) {
    last text_of(poem, seed) returned whole and saved == whole.bytes
  }

  text = text_of(poem, seed)
  var number = 1
  loop {
    name = if number == 1 { "poem-{seed}.txt" } else { "poem-{seed}-{number}.txt" }
    io.save_new("./{name}", text) catch io.Error { reason: :exists, .. } {
      number += 1
      continue
    }

    return name
  }
}
