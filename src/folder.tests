import file_details
import system { FakeDisk }

with Fs, Disk, FileInfo, FileControl = FakeDisk.new()

fn picture(lesson: Str, at: Size) -> Text { "<svg><text>{lesson} {at}</text></svg>\n" }

fn save_lesson(lesson: Str, count: Size) { save("out", count, at => picture(lesson, at)) }

test "a shorter lesson replaces all of a longer one" {
  save_lesson("old", each(3, max_slides))
  save_lesson("new", 2)
  expect io.list_names("out") == ["001.svg", "002.svg"]
  expect io.read_text("out/002.svg") == sealed(picture("new", 1))
}

test "a slide under another name, and anything else under a spare number, is left alone" {
  save_lesson("old", 4)
  slide = io.read_text("out/001.svg")
  own: List<(Text, Text)> = [
    ("000.svg", slide),
    ("0003.svg", slide),
    ("1000.svg", slide),
    ("003.svg.bak", slide),
    ("004.svg", slide.replace("old", "odd")),
    ("005.svg", ""),
  ]
  for (name, contents) in own { io.save("out/{name}", contents) }
  io.make_folders("out/006.svg")
  save_lesson("new", 2)
  for (name, contents) in own { expect io.read_text("out/{name}") == contents }
  expect io.exists("out/006.svg") and not io.exists("out/003.svg")
}

test "a needed name that anything else has is refused, and nothing changes" {
  save_lesson("old", 4)
  slide = io.read_text("out/003.svg")
  io.remove("out/003.svg")
  match each(0..6) {
    0 => io.save("out/003.svg", picture("own", 0))
    1 => io.save("out/003.svg", "")
    2 => io.save("out/003.svg", slide.replace("<svg>", "<svg><circle/>"))
    3 => io.make_folders("out/003.svg")
    4 => file_details.make_symlink("001.svg", "out/003.svg")
    else => file_details.make_symlink("nowhere", "out/003.svg")
  }

  before = copy Fs.files
  expect save_lesson("new", 3) fails NameTaken { name: "003.svg" }
  expect Fs.files == before
}

test "a change to any byte of a slide makes it the teacher's own" {
  var slide = sealed(picture("old", 0)).into_bytes()
  expect is_sealed(slide) and not is_sealed(slide + "\n".bytes)
  slide[each(0..slide.size)] ^= 1
  expect not is_sealed(slide)
}
