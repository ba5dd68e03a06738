// Keeps a lesson's slides in a folder that may also have the teacher's own files.
import crc
import io

// A slide's name has three digits.
pub const max_slides = 999

const closing_tag = "</svg>\n"

pub fn slide_name(at: Size) -> Text { "{(at + 1).zero_pad(3)}.svg" }

// A slide's name is needed, but something else has it.
pub data NameTaken { name: Text }

// Replaces the slides in the folder with `count` new ones, which `draw` makes one at a time.
pub fn save(path: Path, count: Size, draw: fn(Size) -> Text) {
  require count <= max_slides

  // Nothing is removed but a slide, and nothing is saved over anything.
  claim before io.Folder.remove(_, name, _) { is_slide(name: name) returned true }
  claim never uses files except [
    files.read,
    io.Folder.open_or_create,
    io.Folder.lock,
    io.Folder.remove,
    io.Folder.save_new,
  ]

  folder = io.Folder.open_or_create(path)
  _lock = folder.lock()
  for at in 0..count {
    name = slide_name(at)
    if folder.stat(name) is not none and not is_slide(folder, name) { fail NameTaken { name } }
  }

  // The old slides all go first, so that even a run that's cut short doesn't add to another lesson.
  for at in 0..max_slides {
    name = slide_name(at)
    if is_slide(folder, name) { folder.remove(name) }
  }

  for at in 0..count { folder.save_new(slide_name(at), sealed(draw(at))) }
}

fn is_slide(folder: io.Folder, name: Str) -> Bool {
  stat = folder.stat(name) else return false
  stat.kind is :file and is_sealed(folder.read(name))
}

// A slide ends with a checksum of the rest. A plain mark wouldn't do, since it would still be there
// after the teacher had drawn on the slide and made it her own.
fn seal(body: [u8]) -> Text {
  "<!-- backtrack slide {crc.crc32(0, body).hex(8)} -->\n{closing_tag}"
}

fn sealed(picture: Str) -> Text {
  body = picture.strip_suffix(closing_tag) else panic("a slide is an SVG")
  "{body}{seal(body)}"
}

fn is_sealed(contents: [u8]) -> Bool {
  body_size = contents.size - seal([]).size
  body_size >= 0 and contents.ends_with(seal(contents[..body_size]))
}
