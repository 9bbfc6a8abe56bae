// The demo's three files on a fake disk, for the tests that edit them and then read them.
import grants
import system { FakeDisk }
import ../lashing { Tables }

pub const demo_files = embed "../demo/ship/"

pub fn demo_disk() -> FakeDisk {
  var disk = FakeDisk.new()
  for (name, bytes) in demo_files { disk.files[name] = bytes }
  disk
}

pub fn read() -> Tables { lashing.read_tables(grants.fake_folder().readable) }

// Returns the message with which the files are refused, or else "accepted".
pub fn refusal() -> Text {
  _ = read() catch e { return "{e}" }
  "accepted"
}

pub fn lines_of(file: Str) -> List<Text> {
  grants.fake_folder().readable.read_text(file).lines().map(line => "{line}")
}

pub fn append(file: Str, line: Str) { grants.fake_folder().append(file, "{line}\n") }

// Adds a last column to a file. `cell` is given each row's line number, where the header's is 1.
pub fn add_column(file: Str, heading: Text, cell: fn(Int) -> Text) {
  var text = ""
  for i, line in lines_of(file) {
    text.add("{line},{if i == 0 { heading } else { cell(i + 1) }}\n")
  }

  grants.fake_folder().save(file, text)
}

// Replaces some text wherever a file has it.
pub fn retype(file: Str, text: Str, typed: Str) {
  grants.fake_folder().save(file, lines_of(file).join("\n").replace(text, typed))
}

// The bits of `capitals` say which letters are typed as capitals.
pub fn in_capitals(name: Str, capitals: u32) -> Text {
  letters = List.filled_by(name.size, i => {
    if ((capitals >> i) & 1) == 1 { name[i].upper_ascii() } else { name[i] }
  })

  letters.into_text() else panic("only ASCII letters were changed")
}
