// Saving a poem with s. poem_file.tests has the file's text, and what a failing disk does to it.
import file_details
import io
import system { FakeDisk }
import ../game
import ../words
import ./player { Player }

with Fs, Disk, FileInfo, FileControl = FakeDisk.new()

test "a finished poem is saved once, and a save that fails can be tried again" {
  var player = Player.new(1)
  expect player.press("s").contains("once the last cup has passed")
  player.play_to_the_end()
  Fs.free_bytes = 0
  expect player.press("s").contains("Not saved")
  Fs.free_bytes = 1 << 20
  expect player.press("ss").contains("Saved as poem-1.txt")
  expect io.list_names(".") == ["poem-1.txt"]

  saved = io.read_text("poem-1.txt")
  lines = player.state.game.chain.verses.flat_map(verse => words.lines_of(verse.cards))
  expect lines.all(line => saved.count(line) == 1)
}

test "saving from the garden shows where the poem went" {
  var player = Player.finished(1)
  expect player.press("\x1b").contains("Cup 5 of 5 · deal 1")
  expect player.press("s").contains("Saved as poem-1.txt")
}

test "s writes a saved poem again if its file has gone" {
  var player = Player.finished(41)
  _ = player.press("ss")
  expect io.list_names(".") == ["poem-41.txt"]
  text = io.read_text("poem-41.txt")
  io.remove("poem-41.txt")
  expect player.press("s").contains("Saved as poem-41.txt")
  expect io.list_names(".") == ["poem-41.txt"] and io.read_text("poem-41.txt") == text
  _ = player.press("q")
  expect player.has_quit()
}

test "a saved poem keeps its name, and whatever has that name is left alone" {
  io.save("poem-41.txt", "older")
  var player = Player.finished(41)
  expect player.press("s").contains("Saved as poem-41-2.txt")
  io.remove("poem-41.txt")
  io.remove("poem-41-2.txt")
  expect player.press("s").contains("Saved as poem-41-2.txt")
  expect io.list_names(".") == ["poem-41-2.txt"]

  io.save("poem-41-2.txt", "mine")
  expect player.press("s").contains("Saved as poem-41-2.txt")
  expect io.list_names(".") == ["poem-41-2.txt"] and io.read_text("poem-41-2.txt") == "mine"
}

test "a poem that can't be written again is no longer saved" {
  var player = Player.finished(41)
  _ = player.press("s")
  io.remove("poem-41.txt")
  Fs.free_bytes = 0
  expect player.press("s").contains(`Not saved: "./poem-41.txt": the disk is full`)
  expect not player.press("\x1b[B").contains("Saved as")
  expect player.press(each("q", "n")).contains("This poem isn't saved.")
}

// What can become of one of a poem's names between two presses of s.
type Meddling = left_alone | removed | other_text | folder | dangling_link

fn meddle(name: Str, meddling: Meddling) {
  if meddling is not :left_alone { io.remove("./{name}") }
  match meddling {
    :left_alone | :removed => {}
    :other_text => io.save("./{name}", "mine")
    :folder => io.make_folders("./{name}")
    :dangling_link => file_details.make_symlink("nowhere", "./{name}")
  }
}

test "whatever becomes of the folder, s says that a poem is saved just when its name is there" (
  rounds: [(Meddling, Meddling, Bool); 6],
) {
  names = ["poem-1.txt", "poem-1-2.txt", "poem-1-3.txt"]
  var player = Player.playing(game.before_fireflies(3, is_cuckoo_left: false))
  _ = player.press("a\rs")
  text = io.read("poem-1.txt")
  var saved_as: Text? = "poem-1.txt"
  for (first, second, is_disk_full) in rounds {
    Fs.free_bytes = 1 << 20
    meddle(names[0], first)
    meddle(names[1], second)
    if is_disk_full { Fs.free_bytes = 0 }

    taken = io.list_names(".")
    name = saved_as else Text(names.filter(each => not taken.has(each))[0])
    var expected = copy Fs.files
    if not taken.has(name) and not is_disk_full { expected[name] = text }
    saved_as = if taken.has(name) or not is_disk_full { name } else { none }

    screen = player.press("s")
    expect Fs.files == expected and io.exists("./{name}") == (saved_as is not none)
    expect screen.contains(if saved_as is none { "Not saved: " } else { "Saved as {name}" })
    expect player.state.has_unsaved_play() == (saved_as is none)
  }
}
